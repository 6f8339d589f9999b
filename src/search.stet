// Matching what someone has typed, whatever its case, accents and punctuation. If it has no word in
// it, it's matched exactly.
import text_search
import unicode

// This keeps a pasted page of text from tying up the server.
const max_typed_bytes = 600

// A + or # counts only at the end of a word, straight after a letter, as in C++ and C#.
fn words_in(text: Str) -> List<Text> {
  folded = without_wordlike_emoji(text_search.fold(text.first_bytes(max_typed_bytes)))
  var words = List<Text>(), rest = folded[..]
  loop {
    start = unicode.split_prefix_where(rest, it => not is_letter_or_digit(it)).1
    if start.is_empty() { return words }
    (word, after_word) = unicode.split_prefix_where(start, unicode.is_word_char)
    (signs, after_signs) = unicode.split_prefix_where(after_word, it => it is '+' | '#')
    has_signs = not signs.is_empty() and ends_in_letter(word) and not starts_word(after_signs)
    words.push(if has_signs { word + signs } else { word })
    rest = after_signs
  }
}

// A keycap such as 1️⃣ is built on a digit or a sign, and ℹ️ on a letter. The marks that choose an
// emoji's style would pass for accents.
fn without_wordlike_emoji(take folded: Text) -> Text {
  if folded.is_ascii() { return folded }
  var text = folded.replace("\u{fe0e}", "").replace("\u{fe0f}", "").replace("ℹ", " ")
  for key in "0123456789#".chars { text = text.replace("{key}\u{20e3}", " ") }
  text
}

// This leaves out marks, which belong to whatever they follow.
fn is_letter_or_digit(char: Char) -> Bool {
  unicode.is_word_char(char) and unicode.mark_category(char) is none
}

fn starts_word(text: Str) -> Bool {
  not unicode.split_prefix_where(text, is_letter_or_digit).0.is_empty()
}

fn ends_in_letter(word: Str) -> Bool {
  var is_letter = false
  for char in word.chars {
    if is_letter_or_digit(char) { is_letter = unicode.is_letter(char) }
  }

  is_letter
}

pub type Search =
  | words(List<Text>)  // Each has to be there, in any order, though it may be part of a longer one.
  | exact(Text)        // This is empty if nothing was typed, and then matches everything.

pub fn Search.new(typed: Str) -> Search {
  words = words_in(typed)
  if not words.is_empty() { return :words(words) }
  :exact(unicode.trim(typed.first_bytes(max_typed_bytes)))
}

pub fn Search.matches(self, text: Str) -> Bool {
  match self {
    :words(words) => {
      folded = text_search.fold(text)
      words.all(word => folded.contains(word))
    }
    :exact(wanted) => text.contains(wanted)
  }
}

expect Search(each("", " ", "cafe", "OPEN, Café?", "ope")).matches("When is the café open")
expect not Search(" ? ").matches("When is the café open")
expect not Search("cafe shut").matches("When is the café open")
expect not Search(each("C++", "C#")).matches("When is the café open")
expect Search("#it c++").matches("Which C++ compiler? it")

test "no character is lost from a search, which would then match everything" {
  for code in 0..0x20000 {
    typed: Text = "{Char.of(u32(code)) else continue}"
    expect Search(typed).matches("") == unicode.trim(typed).is_empty()
  }
}

const filler = """
  a an and any are at be can do does for from get how i if in is it me my of on or our s should t
  that the there this to we what when where which who why with you
  """

const filler_words: List<Text> = words_in(filler)

// The different words in a title that say what it's about, without the s of a plural.
pub fn keywords(title: Str) -> List<Text> {
  var found = List<Text>()
  for word in words_in(title) {
    if filler_words.has(word) { continue }
    singular = word.strip_suffix("s") else word
    if not found.has(singular) { found.push(singular) }
  }

  found
}

expect keywords("What's the code for the doors? Which door?") == ["code", "door"]
