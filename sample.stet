// Rules to try the package with, or to start your own from. They borrow the numbers of Unicode 14,
// so that tercet.from_text can make text for them, but they aren't Unicode's rules. README.md says
// what they cover.

pub module

pub const rules = """
  class return    0 D
  class newline   0 A
  class control   0 0-1F 7F-9F
  class space     1 20
  class space     2 3000
  class digit     1 30-39
  class letter    1 41-5A 61-7A AA B5 BA C0-D6 D8-F6 F8-2C1 2C6-2D1 2E0-2E4 2EC 2EE  # Latin
  class letter    1 370-374 376-377 37A-37D 37F 386 388-38A 38C 38E-3F5 3F7-3FF  # Greek
  class letter    1 400-481 48A-4FF  # Cyrillic
  class letter    2 FF21-FF3A FF41-FF5A
  class quote     1 27 2019
  class point     1 2C 2E

  class accent    2 FE0F 1F3FB-1F3FF  # These make a picture wide, or color it.
  class accent    2 E33 EB3  # Thai and Lao vowels that begin with a mark

  # The spacing marks
  class accent    2 903 93B 93E-940 949-94C 94E-94F 982-983 9BE-9C0 9C7-9C8 9CB-9CC 9D7 A03 A3E-A40
  class accent    2 A83 ABE-AC0 AC9 ACB-ACC B02-B03 B3E B40 B47-B48 B4B-B4C B57 BBE-BBF BC1-BC2
  class accent    2 BC6-BC8 BCA-BCC BD7 C01-C03 C41-C44 C82-C83 CBE CC0-CC4 CC7-CC8 CCA-CCB CD5-CD6
  class accent    2 D02-D03 D3E-D40 D46-D48 D4A-D4C D57 D82-D83 DCF-DD1 DD8-DDF DF2-DF3 F3E-F3F F7F
  class accent    2 102B-102C 1031 1038 103B-103C 1056-1057 1062-1064 1067-106D 1083-1084 1087-108C
  class accent    2 108F 109A-109C 1715 1734 17B6 17BE-17C5 17C7-17C8 1923-1926 1929-192B 1930-1931
  class accent    2 1933-1938 1A19-1A1A 1A55 1A57 1A61 1A63-1A64 1A6D-1A72 1B04 1B35 1B3B 1B3D-1B41
  class accent    2 1B43-1B44 1B82 1BA1 1BA6-1BA7 1BAA 1BE7 1BEA-1BEC 1BEE 1BF2-1BF3 1C24-1C2B
  class accent    2 1C34-1C35 1CE1 1CF7 302E-302F A823-A824 A827 A880-A881 A8B4-A8C3 A952-A953 A983
  class accent    2 A9B4-A9B5 A9BA-A9BB A9BE-A9C0 AA2F-AA30 AA33-AA34 AA4D AA7B AA7D AAEB AAEE-AAEF
  class accent    2 AAF5 ABE3-ABE4 ABE6-ABE7 ABE9-ABEA ABEC 11000 11002 11082 110B0-110B2
  class accent    2 110B7-110B8 1112C 11145-11146 11182 111B3-111B5 111BF-111C0 111CE 1122C-1122E
  class accent    2 11232-11233 11235 112E0-112E2 11302-11303 1133E-1133F 11341-11344 11347-11348
  class accent    2 1134B-1134D 11357 11362-11363 11435-11437 11440-11441 11445 114B0-114B2 114B9
  class accent    2 114BB-114BE 114C1 115AF-115B1 115B8-115BB 115BE 11630-11632 1163B-1163C 1163E
  class accent    2 116AC 116AE-116AF 116B6 11720-11721 11726 1182C-1182E 11838 11930-11935
  class accent    2 11937-11938 1193D 11940 11942 119D1-119D3 119DC-119DF 119E4 11A39 11A57-11A58
  class accent    2 11A97 11C2F 11C3E 11CA9 11CB1 11CB4 11D8A-11D8E 11D93-11D94 11D96 11EF5-11EF6
  class accent    2 16F51-16F87 16FF0-16FF1 1D165-1D166 1D16D-1D172

  # The other marks, with all of the block of those for symbols
  class accent    0 300-36F 483-489 591-5BD 5BF 5C1-5C2 5C4-5C5 5C7 610-61A 64B-65F 670 6D6-6DC
  class accent    0 6DF-6E4 6E7-6E8 6EA-6ED 711 730-74A 7A6-7B0 7EB-7F3 7FD 816-819 81B-823 825-827
  class accent    0 829-82D 859-85B 898-89F 8CA-8E1 8E3-902 93A 93C 941-948 94D 951-957 962-963 981
  class accent    0 9BC 9C1-9C4 9CD 9E2-9E3 9FE A01-A02 A3C A41-A42 A47-A48 A4B-A4D A51 A70-A71 A75
  class accent    0 A81-A82 ABC AC1-AC5 AC7-AC8 ACD AE2-AE3 AFA-AFF B01 B3C B3F B41-B44 B4D B55-B56
  class accent    0 B62-B63 B82 BC0 BCD C00 C04 C3C C3E-C40 C46-C48 C4A-C4D C55-C56 C62-C63 C81 CBC
  class accent    0 CBF CC6 CCC-CCD CE2-CE3 D00-D01 D3B-D3C D41-D44 D4D D62-D63 D81 DCA DD2-DD4 DD6
  class accent    0 E31 E34-E3A E47-E4E EB1 EB4-EBC EC8-ECD F18-F19 F35 F37 F39 F71-F7E F80-F84
  class accent    0 F86-F87 F8D-F97 F99-FBC FC6 102D-1030 1032-1037 1039-103A 103D-103E 1058-1059
  class accent    0 105E-1060 1071-1074 1082 1085-1086 108D 109D 135D-135F 1712-1714 1732-1733
  class accent    0 1752-1753 1772-1773 17B4-17B5 17B7-17BD 17C6 17C9-17D3 17DD 180B-180D 180F
  class accent    0 1885-1886 18A9 1920-1922 1927-1928 1932 1939-193B 1A17-1A18 1A1B 1A56 1A58-1A5E
  class accent    0 1A60 1A62 1A65-1A6C 1A73-1A7C 1A7F 1AB0-1ACE 1B00-1B03 1B34 1B36-1B3A 1B3C 1B42
  class accent    0 1B6B-1B73 1B80-1B81 1BA2-1BA5 1BA8-1BA9 1BAB-1BAD 1BE6 1BE8-1BE9 1BED 1BEF-1BF1
  class accent    0 1C2C-1C33 1C36-1C37 1CD0-1CD2 1CD4-1CE0 1CE2-1CE8 1CED 1CF4 1CF8-1CF9 1DC0-1DFF
  class accent    0 20D0-20FF 2CEF-2CF1 2D7F 2DE0-2DFF 302A-302D 3099-309A A66F-A672 A674-A67D
  class accent    0 A69E-A69F A6F0-A6F1 A802 A806 A80B A825-A826 A82C A8C4-A8C5 A8E0-A8F1 A8FF
  class accent    0 A926-A92D A947-A951 A980-A982 A9B3 A9B6-A9B9 A9BC-A9BD A9E5 AA29-AA2E AA31-AA32
  class accent    0 AA35-AA36 AA43 AA4C AA7C AAB0 AAB2-AAB4 AAB7-AAB8 AABE-AABF AAC1 AAEC-AAED AAF6
  class accent    0 ABE5 ABE8 ABED FB1E FE00-FE0E FE20-FE2F 101FD 102E0 10376-1037A 10A01-10A03
  class accent    0 10A05-10A06 10A0C-10A0F 10A38-10A3A 10A3F 10AE5-10AE6 10D24-10D27 10EAB-10EAC
  class accent    0 10F46-10F50 10F82-10F85 11001 11038-11046 11070 11073-11074 1107F-11081
  class accent    0 110B3-110B6 110B9-110BA 110C2 11100-11102 11127-1112B 1112D-11134 11173
  class accent    0 11180-11181 111B6-111BE 111C9-111CC 111CF 1122F-11231 11234 11236-11237 1123E
  class accent    0 112DF 112E3-112EA 11300-11301 1133B-1133C 11340 11366-1136C 11370-11374
  class accent    0 11438-1143F 11442-11444 11446 1145E 114B3-114B8 114BA 114BF-114C0 114C2-114C3
  class accent    0 115B2-115B5 115BC-115BD 115BF-115C0 115DC-115DD 11633-1163A 1163D 1163F-11640
  class accent    0 116AB 116AD 116B0-116B5 116B7 1171D-1171F 11722-11725 11727-1172B 1182F-11837
  class accent    0 11839-1183A 1193B-1193C 1193E 11943 119D4-119D7 119DA-119DB 119E0 11A01-11A0A
  class accent    0 11A33-11A38 11A3B-11A3E 11A47 11A51-11A56 11A59-11A5B 11A8A-11A96 11A98-11A99
  class accent    0 11C30-11C36 11C38-11C3D 11C3F 11C92-11CA7 11CAA-11CB0 11CB2-11CB3 11CB5-11CB6
  class accent    0 11D31-11D36 11D3A 11D3C-11D3D 11D3F-11D45 11D47 11D90-11D91 11D95 11D97
  class accent    0 11EF3-11EF4 16AF0-16AF4 16B30-16B36 16F4F 16F8F-16F92 16FE4 1BC9D-1BC9E
  class accent    0 1CF00-1CF2D 1CF30-1CF46 1D167-1D169 1D17B-1D182 1D185-1D18B 1D1AA-1D1AD
  class accent    0 1D242-1D244 1DA00-1DA36 1DA3B-1DA6C 1DA75 1DA84 1DA9B-1DA9F 1DAA1-1DAAF
  class accent    0 1E000-1E006 1E008-1E018 1E01B-1E021 1E023-1E024 1E026-1E02A 1E130-1E136 1E2AE
  class accent    0 1E2EC-1E2EF 1E8D0-1E8D6 1E944-1E94A

  class joiner    0 200D
  class flag      2 1F1E6-1F1FF
  class picture   2 2614-2615 2648-2653 267F 2693 26A1 26AA-26AB 26BD-26BE 26C4-26C5 26CE 26D4 26EA
  class picture   2 26F2-26F3 26F5 26FA 26FD 2705 270A-270B 2728 274C 274E 2753-2755 2757 2795-2797
  class picture   2 27B0 27BF
  class picture   1 2600-27BF  # The rest of these blocks
  class picture   2 1F300-1FAFF

  # The other pictographic codes. They're joined like pictures, but aren't places to wrap.
  class sign      2 231A-231B 23E9-23EC 23F0 23F3 25FD-25FE 2B1B-2B1C 2B50 2B55 3030 303D 3297 3299
  class sign      2 1F004 1F0CF 1F18E 1F191-1F19A 1F201-1F202 1F21A 1F22F 1F232-1F23A 1F250-1F251
  class sign      2 1F260-1F265
  class sign      1 A9 AE 203C 2049 2122 2139 2194-2199 21A9-21AA 2328 2388 23CF 23ED-23EF 23F1-23F2
  class sign      1 23F8-23FA 24C2 25AA-25AB 25B6 25C0 25FB-25FC 2934-2935 2B05-2B07 1F000-1F003
  class sign      1 1F005-1F0CE 1F0D0-1F0FF 1F10D-1F10F 1F12F 1F16C-1F171 1F17E-1F17F 1F1AD-1F1E5
  class sign      1 1F203-1F20F 1F23C-1F23F 1F249-1F24F 1F252-1F25F 1F266-1F2FF 1FC00-1FFFD

  class japanese  2 3041-30FF 4E00-9FFF  # Kana and ideographs
  class opener    1 28 5B 201C  # ( [ “
  class corner    2 300C  # 「
  class other     0 200B-200C 200E-200F 2060 FEFF

  # The rest of the wide and fullwidth codes
  class other     2 1100-115F 2329-232A 2E80-2E99 2E9B-2EF3 2F00-2FD5 2FF0-2FFB 3001-300B 300D-3029
  class other     2 3031-303C 303E 3105-312F 3131-318E 3190-31E3 31F0-321E 3220-3247 3250-3296 3298
  class other     2 329A-4DBF A000-A48C A490-A4C6 A960-A97C AC00-D7A3 F900-FA6D FA70-FAD9 FE10-FE19
  class other     2 FE30-FE52 FE54-FE66 FE68-FE6B FF01-FF20 FF3B-FF40 FF5B-FF60 FFE0-FFE6
  class other     2 16FE0-16FE3 17000-187F7 18800-18CD5 18D00-18D08 1AFF0-1AFF3 1AFF5-1AFFB
  class other     2 1AFFD-1AFFE 1B000-1B122 1B150-1B152 1B164-1B167 1B170-1B2FB 1F200 1F210-1F219
  class other     2 1F21B-1F22E 1F230-1F231 1F23B 1F240-1F248 20000-2087F

  character join  return | newline
  character split return,newline,control | any
  character join  any | accent,joiner
  character join  picture,sign accent* joiner | picture,sign
  character join  ^ flag | flag

  word join letter,digit | letter,digit
  word join letter | quote letter
  word join letter quote | letter
  word join digit | point digit
  word join digit point | digit
  word join space | space

  line blank space
  line end   return,newline
  line join  opener,corner | any
  line split any | japanese,picture,flag,corner
  line join  any | any
  """
