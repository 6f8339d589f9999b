// Matching what someone has typed, whatever its case, accents and punctuation.
import text_search
import unicode

// This keeps a pasted page of text from tying up the server.
const max_typed_bytes = 600

fn words_in(text: Str) -> List<Text> {
  folded = text_search.fold(text.first_bytes(max_typed_bytes))
  words = unicode.split_where(folded, letter => not unicode.is_word_char(letter))
  words.filter(word => not word.is_empty()).map(word => Text(word))
}

pub type Search { words: List<Text> }

pub fn Search.new(typed: Str) -> Search { Search { words: words_in(typed) } }

// Every word has to be there, in any order, though it may be part of a longer one.
pub fn Search.matches(self, text: Str) -> Bool {
  if @words.is_empty() { return true }
  folded = text_search.fold(text)
  @words.all(word => folded.contains(word))
}

expect Search(each("", " ? ", "cafe", "OPEN, Café?", "ope")).matches("When is the café open")
expect not Search("cafe shut").matches("When is the café open")
