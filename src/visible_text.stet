// What people write has to leave something to read. The saved types can't ask for that, since
// earlier releases saved text that doesn't, and it still has to open.
import unicode

pub fn is_visible(text: Str) -> Bool {
  for char in text.chars {
    is_blank = char.is_space() or unicode.category(char) is :control
    if not is_blank and not unicode.is_default_ignorable(char) { return true }
  }

  false
}
