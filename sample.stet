// Rules to try the package with, or to start your own from. They borrow Unicode's numbers for a few
// scripts, so that tercet.from_text can make text for them, but they aren't Unicode's rules.

pub module

pub const rules = """
  class return    0 D
  class newline   0 A
  class control   0 0-1F 7F-9F
  class space     1 20
  class digit     1 30-39
  class letter    1 41-5A 61-7A AA B5 BA C0-D6 D8-F6 F8-2C1 2C6-2D1 2E0-2E4 2EC 2EE  # Latin
  class letter    1 370-374 376-377 37A-37D 37F 386 388-38A 38C 38E-3F5 3F7-3FF  # Greek
  class letter    1 400-481 48A-4FF  # Cyrillic
  class letter    2 FF21-FF3A FF41-FF5A
  class quote     1 27 2019
  class point     1 2C 2E
  class accent    0 300-36F 483-489 20D0-20FF 3099-309A
  class accent    2 FE0F 1F3FB-1F3FF  # These make a picture wide, or color it.
  class joiner    0 200D
  class flag      2 1F1E6-1F1FF
  class picture   1 2600-27BF
  class picture   2 1F300-1FAFF
  class japanese  2 3041-30FF 4E00-9FFF  # Kana and ideographs
  class opener    1 28 5B 201C  # ( [ “
  class corner    1 300C  # 「

  character join  return | newline
  character split return,newline,control | any
  character join  any | accent,joiner
  character join  picture accent* joiner | picture
  character join  ^ flag | flag

  word join letter,digit | letter,digit
  word join letter | quote letter
  word join letter quote | letter
  word join digit | point digit
  word join digit point | digit
  word join space | space

  line blank space
  line end   return,newline
  line join  opener,corner | any
  line split any | japanese,picture,flag,corner
  line join  any | any
  """
