// Unicode's own list, since a few emoji are built on a letter or a digit.
fn all_emoji() -> List<Text> {
  var found = List<Text>()
  for range in (unicode.property_ranges("Emoji") else panic("it's a property")).chunks(2) {
    for code in range[0]..=range[1] {
      char = Char.of(u32(code)) else continue
      if code < 128 {
        found += ["{char}\u{20e3}", "{char}\u{fe0f}\u{20e3}"]
      } else {
        found += ["{char}", "{char}\u{fe0e}", "{char}\u{fe0f}", "{char}\u{fe0f}\u{200d}♀\u{fe0f}"]
      }
    }
  }

  found
}

test "no symbol that stands alone changes a search for words" {
  set_time_limit(120s)
  wanted = Search("c++ wifi")
  for code in 0..0x20000 {
    char = Char.of(u32(code)) else continue
    if is_letter_or_digit(char) or unicode.category(char) is :unassigned { continue }
    expect Search("{char} c++ {char} wifi {char}") == wanted
  }
}

test "no emoji changes a search for words, even if it touches them" {
  for emoji in all_emoji() {
    expect Search("{emoji} c++ {emoji} 1234 {emoji}") == Search("c++ 1234")
    expect Search("{emoji}c++{emoji}wifi{emoji}1234{emoji}") == Search("c++ wifi 1234")
  }
}

test "a search counts a + or a # only at the end of a word, straight after a letter" {
  signs = each("+", "#", "++", "+#")
  (before, is_letter) = each(("c", true), ("é", true), ("हिंदी", true), ("c4", false), ("4", false))
  (after, is_end) =
    each(("", true), (" x", true), ("?", true), ("/x", true), ("x", false), ("4", false))
  first: Text = text_search.fold(if is_letter and is_end { before + signs } else { before })
  expect Search("{signs}{before}{signs}{after}") == :words([first] + words_in(after))
}

expect keywords("Printer + wifi ❤\u{fe0f} in C#") == ["printer", "wifi", "c#"]
