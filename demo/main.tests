import system { FakeLog, FakeStdout }

test "the demo marks the boundaries, and keeps each column straight" {
  var stdout = FakeStdout.new()
  code = with Console = edit stdout, Log = FakeLog.new() { main() }
  expect code == 0
  expect stdout.out.utf8_lossy().lines() == [
    "|Z·o·e\u{308}·'·s| |c·a·f·e\u{301}| |🇫🇷|🇯🇵| |👩\u{200d}🍳| |3·.·5·0|",
    "[Zoe\u{308}'s cafe\u{301} 🇫🇷🇯🇵 👩\u{200d}🍳 3.50]",
    "[Zoe\u{308}'s cafe\u{301} 🇫🇷🇯🇵 👩\u{200d}🍳…]",
    "[Zoe\u{308}'s cafe\u{301} 🇫🇷… ]",
    "[Zoe\u{308}'s cafe\u{301}…]",
    "[Zoe\u{308}'s caf…]",
    "[Zoe\u{308}…]",
    "",
    "[Zoe\u{308}'s cafe\u{301} …]",
    "[Zoe\u{308}'s cafe\u{301}… ]",
    "",
    "[Zoe\u{308}'s cafe\u{301}]",
    "[🇫🇷🇯🇵 👩\u{200d}🍳   ]",
    "[3.50      ]",
    "",
    "[Zoe\u{308}'s cafe\u{301}]",
    "[🇫🇷🇯🇵 👩\u{200d}🍳 3…]",
  ]
}
