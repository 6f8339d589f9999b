// The little formatting that people's writing gets: links, `code`, and fenced blocks of code.
import unicode

pub type Block = prose(Text) | listing(language: Text, code: Text)
pub type Span = plain(Text) | code(Text) | link(Text)

fn Span.text(self) -> Str {
  match self {
    :plain(text) | :code(text) | :link(text) => text
  }
}

const fence = "```"

// A fence that's never closed runs to the end of the text. One with nothing in it marks no code,
// and so stays in the prose.
pub fn blocks(text: Str) -> List<Block> {
  lines = text.lines()
  var found = List<Block>(), prose = "", next = 0
  for at, line in lines {
    if at < next { continue }
    language = language_opened_by(line) else {
      prose += "{line}\n"
      continue
    }

    rest = lines[at + 1..]
    size = rest.find_where(it => word_after_closing(it) is not none) else rest.size
    (code, closing) = (rest[..size].join("\n"), rest.get(size) else "")
    next = at + size + 2
    if code.is_blank() and language.is_empty() {
      prose += "{line}\n{closing}\n"
    } else {
      add_prose(edit found, prose)

      // With no code under it, a word is the code and not its language.
      found.push(if code.is_blank() { :listing("", language) } else { :listing(language, code) })
      prose = "{word_after_closing(closing) else ""}\n"  // What follows a closing fence is prose.
    }
  }

  add_prose(edit found, prose)
  found
}

// A fence has a line to itself, apart from one word. If it opens a block, that names a language.
fn language_opened_by(line: Str) -> Str? {
  one_word(unicode.trim(try line.trim().strip_prefix(fence)))
}

// If it closes one, the word has to touch it, since otherwise the line may be part of the code.
fn word_after_closing(line: Str) -> Str? { one_word(try line.trim().strip_prefix(fence)) }

fn one_word(text: Str) -> Str? {
  if text.has('`') or text.has(' ') { none } else { text }
}

fn add_prose(edit found: List<Block>, text: Str) {
  if not text.is_blank() { found.push(:prose(text.trim())) }
}

// A run of backticks marks code only if a run of the same length closes it on the same line.
pub fn spans(prose: Str) -> List<Span> {
  runs = backtick_runs(prose)
  var found = List<Span>(), done = 0
  for i, opening in runs {
    if opening.start < done { continue }
    closing = runs[i + 1..].first_where(it => it.line != opening.line or it.size == opening.size)
      else continue
    if closing.line != opening.line { continue }
    add_words(edit found, prose[done..opening.start])
    found.push(:code(prose[opening.start + opening.size..closing.start]))
    done = closing.start + closing.size
  }

  add_words(edit found, prose[done..])
  found
}

data Run { line: Int, start: Int, size: Int }

fn backtick_runs(text: Str) -> List<Run> {
  var runs = List<Run>(), line = 0
  for at, byte in text.bytes {
    if byte == '\n' { line += 1 }
    if byte != '`' { continue }
    if at == 0 or text[at - 1] != '`' { runs.push(Run { line, start: at, size: 0 }) }
    runs[runs.size - 1].size += 1
  }

  runs
}

fn add_words(edit found: List<Span>, text: Str) {
  var done = 0, at = 0
  while at < text.size {
    if text.bytes[at..].starts_with("https://") or text.bytes[at..].starts_with("http://") {
      if done < at { found.push(:plain(text[done..at])) }
      address = leading_address(text[at..])
      found.push(:link(address))
      at += address.size
      done = at
    } else {
      at += 1
    }
  }

  if done < text.size { found.push(:plain(text[done..])) }
}

const address_enders = " \t\r\n\u{a0}\u{202f}\u{3000}<>\"“”«»。、，"
const punctuation = ".,;:!?'’…"

// Leaves off the punctuation of the sentence that the address is in.
fn leading_address(text: Str) -> Str {
  var size = 0, end = 0, open_brackets = 0
  for char in text.chars {
    character: Text = "{char}"
    if char is '(' | '[' { open_brackets += 1 }
    if char is ')' | ']' { open_brackets -= 1 }
    if open_brackets < 0 or address_enders.contains(character) { break }
    size += character.size
    if not punctuation.contains(character) { end = size }
  }

  text[..end]
}

pub fn without_formatting(text: Str) -> Text {
  blocks(text)
    .map(block => match block {
      :prose(words) => spans(words).map(span => span.text()).join("")
      :listing(_, code) => code
    })
    .join("\n")
}
