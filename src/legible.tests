const silent: [Str] = [
  "", " ", ".", "?!", "→", "😀", "_", "\u{ad}", "\u{301}", "\u{489}", "\u{200b}", "\u{200e}",
  "\u{202e}", "\u{2800}", "\u{fe0f}", "\u{feff}", "\u{e0041}", "\u{115f}", "\u{1160}", "\u{3164}",
  "\u{ffa0}", "\u{13441}", "\u{13442}",
]

const telling: [Str] = ["a", "7", "é", "Ж", "誤", "한", "ع", "क", "٣", "፫", "〇", "Ⅳ", "𓀀"]

test "marks, signs and letters that are drawn blank say nothing, however they're combined" {
  for one in silent {
    for other in silent { expect not is_legible("{one}{other}") }
  }
}

test "one letter or digit of any script is enough, wherever it is" {
  for letter in telling {
    for other in silent {
      expect is_legible("{letter}{other}") and is_legible("{other}{letter}{other}")
    }
  }
}
