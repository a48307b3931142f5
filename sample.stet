// Rules to try the package with, or to start your own from. They borrow the numbers of Unicode 14,
// so that tercet.from_text can make text for them, but they aren't Unicode's rules. README.md says
// what they cover.

pub module

pub const rules = """
  class return    0 D
  class newline   0 A
  class control   0 0-1F 7F-9F
  class space     1 20
  class space     2 3000
  class digit     1 30-39
  class letter    1 41-5A 61-7A AA B5 BA C0-D6 D8-F6 F8-2C1 2C6-2D1 2E0-2E4 2EC 2EE  # Latin
  class letter    1 370-374 376-377 37A-37D 37F 386 388-38A 38C 38E-3F5 3F7-3FF  # Greek
  class letter    1 400-481 48A-4FF  # Cyrillic
  class letter    2 FF21-FF3A FF41-FF5A
  class quote     1 27 2019
  class point     1 2C 2E
  class accent    0 300-36F 483-489 20D0-20FF 3099-309A
  class accent    2 FE0F 1F3FB-1F3FF  # These make a picture wide, or color it.
  class joiner    0 200D
  class flag      2 1F1E6-1F1FF
  class picture   2 2614-2615 2648-2653 267F 2693 26A1 26AA-26AB 26BD-26BE 26C4-26C5 26CE 26D4 26EA
  class picture   2 26F2-26F3 26F5 26FA 26FD 2705 270A-270B 2728 274C 274E 2753-2755 2757 2795-2797
  class picture   2 27B0 27BF
  class picture   1 2600-27BF  # The rest of these blocks
  class picture   2 1F300-1FAFF
  class japanese  2 3041-30FF 4E00-9FFF  # Kana and ideographs
  class opener    1 28 5B 201C  # ( [ “
  class corner    2 300C  # 「
  class other     0 200B-200C 200E-200F 2060 FEFF

  # The rest of the wide and fullwidth codes
  class other     2 1100-115F 231A-231B 2329-232A 23E9-23EC 23F0 23F3 25FD-25FE 2B1B-2B1C 2B50 2B55
  class other     2 2E80-2E99 2E9B-2EF3 2F00-2FD5 2FF0-2FFB 3001-300B 300D-3029 3030-303E 3105-312F
  class other     2 3131-318E 3190-31E3 31F0-321E 3220-3247 3250-4DBF A000-A48C A490-A4C6 A960-A97C
  class other     2 AC00-D7A3 F900-FA6D FA70-FAD9 FE10-FE19 FE30-FE52 FE54-FE66 FE68-FE6B FF01-FF20
  class other     2 FF3B-FF40 FF5B-FF60 FFE0-FFE6 16FE0-16FE3 17000-187F7 18800-18CD5 18D00-18D08
  class other     2 1AFF0-1AFF3 1AFF5-1AFFB 1AFFD-1AFFE 1B000-1B122 1B150-1B152 1B164-1B167
  class other     2 1B170-1B2FB 1F004 1F0CF 1F18E 1F191-1F19A 1F200-1F202 1F210-1F23B 1F240-1F248
  class other     2 1F250-1F251 1F260-1F265 20000-2087F

  character join  return | newline
  character split return,newline,control | any
  character join  any | accent,joiner
  character join  picture accent* joiner | picture
  character join  ^ flag | flag

  word join letter,digit | letter,digit
  word join letter | quote letter
  word join letter quote | letter
  word join digit | point digit
  word join digit point | digit
  word join space | space

  line blank space
  line end   return,newline
  line join  opener,corner | any
  line split any | japanese,picture,flag,corner
  line join  any | any
  """
