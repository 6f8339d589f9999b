// The little formatting that people's writing gets: links, `code`, and fenced blocks of code.

pub type Block = prose(Text) | listing(language: Text, code: Text)
pub type Span = plain(Text) | code(Text) | link(Text)

const fence = "```"

// A fence that's never closed runs to the end of the text.
pub fn blocks(text: Str) -> List<Block> {
  var found = List<Block>(), lines = List<Text>()
  var language: Text? = none  // This is none outside a fence.
  for line in text.lines() {
    if fence_label(line) is some(label) {
      add_block(edit found, language, lines.join("\n"))
      lines.clear()
      if language is none {
        language = Text(label)
      } else {
        language = none
        lines.push(label)  // What follows a closing fence is prose.
      }
    } else {
      lines.push(line)
    }
  }

  add_block(edit found, language, lines.join("\n"))
  found
}

// A fence has a line to itself, apart from the name of a language.
fn fence_label(line: Str) -> Str? {
  label = try line.trim().strip_prefix(fence)
  if label.has('`') or label.has(' ') { none } else { label }
}

fn add_block(edit found: List<Block>, language: Text?, text: Str) {
  if not text.is_blank() {
    found.push(if language is some(name) { :listing(name, text) } else { :prose(text.trim()) })
  } else if language is some(word) and not word.is_empty() {
    found.push(:listing("", word))  // With no code under it, this is the code and not its language.
  }
}

pub fn spans(prose: Str) -> List<Span> {
  var found = List<Span>(), rest = prose
  while rest.cut('`') is (before, some(opened)) and opened.cut('`') is (code, some(after)) {
    add_words(edit found, before)
    if not code.is_empty() { found.push(:code(code)) }
    rest = after
  }

  add_words(edit found, rest)
  found
}

fn add_words(edit found: List<Span>, text: Str) {
  var done = 0, at = 0
  while at < text.size {
    if text.bytes[at..].starts_with("https://") or text.bytes[at..].starts_with("http://") {
      if done < at { found.push(:plain(text[done..at])) }
      address = leading_address(text[at..])
      found.push(:link(address))
      at += address.size
      done = at
    } else {
      at += 1
    }
  }

  if done < text.size { found.push(:plain(text[done..])) }
}

const address_enders = " \t\r\n\u{a0}\u{202f}\u{3000}<>\"“”«»。、，"
const punctuation = ".,;:!?'’…"

// Leaves off the punctuation of the sentence that the address is in.
fn leading_address(text: Str) -> Str {
  var size = 0, end = 0, open_brackets = 0
  for char in text.chars {
    character: Text = "{char}"
    if char is '(' | '[' { open_brackets += 1 }
    if char is ')' | ']' { open_brackets -= 1 }
    if open_brackets < 0 or address_enders.contains(character) { break }
    size += character.size
    if not punctuation.contains(character) { end = size }
  }

  text[..end]
}

pub fn without_formatting(text: Str) -> Text {
  blocks(text)
    .map(block => match block {
      :prose(words) => words.replace("`", "")
      :listing(_, code) => code
    })
    .join("\n")
}
