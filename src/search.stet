// Matching what someone has typed, whatever its case, accents and punctuation. If it has no word in
// it, it's matched exactly.
import text_search
import unicode

// This keeps a pasted page of text from tying up the server.
const max_typed_bytes = 600

fn words_in(text: Str) -> List<Text> {
  folded = text_search.fold(text.first_bytes(max_typed_bytes))

  // The signs in C++ and C# are part of the word, but the one before a #topic isn't.
  pieces = unicode.split_where(folded, it => not (unicode.is_word_char(it) or it is '+' | '#'))
  pieces.map(piece => Text(piece.strip_prefix("#") else piece)).filter(word => not word.is_empty())
}

// This leaves out marks, since one of those ends many an emoji.
fn is_letter_or_digit(char: Char) -> Bool {
  unicode.is_word_char(char) and unicode.mark_category(char) is none
}

pub type Search =
  | words(List<Text>)  // Each has to be there, in any order, though it may be part of a longer one.
  | exact(Text)        // This is empty if nothing was typed, and then matches everything.

pub fn Search.new(typed: Str) -> Search {
  words = words_in(typed)
  if words.any(word => word.chars.any(is_letter_or_digit)) { return :words(words) }
  :exact(unicode.trim(typed.first_bytes(max_typed_bytes)))
}

pub fn Search.matches(self, text: Str) -> Bool {
  match self {
    :words(words) => {
      folded = text_search.fold(text)
      words.all(word => folded.contains(word))
    }
    :exact(wanted) => text.contains(wanted)
  }
}

expect Search(each("", " ", "cafe", "OPEN, Café?", "ope")).matches("When is the café open")
expect not Search(" ? ").matches("When is the café open")
expect not Search("cafe shut").matches("When is the café open")
expect not Search(each("C++", "C#")).matches("When is the café open")
expect Search("#it c++").matches("Which C++ compiler? it")

test "no character is lost from a search, which would then match everything" {
  for code in 0..0x20000 {
    typed: Text = "{Char.of(u32(code)) else continue}"
    expect Search(typed).matches("") == unicode.trim(typed).is_empty()
  }
}

const filler = """
  a an and any are at be can do does for from get how i if in is it me my of on or our s should t
  that the there this to we what when where which who why with you
  """

const filler_words: List<Text> = words_in(filler)

// The different words in a title that say what it's about, without the s of a plural.
pub fn keywords(title: Str) -> List<Text> {
  var found = List<Text>()
  for word in words_in(title) {
    if filler_words.has(word) { continue }
    singular = word.strip_suffix("s") else word
    if not found.has(singular) { found.push(singular) }
  }

  found
}

expect keywords("What's the code for the doors? Which door?") == ["code", "door"]
