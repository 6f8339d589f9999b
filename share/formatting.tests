test "a fence sets code apart, and keeps its indentation" {
  expect blocks("Run:\n\n```sh\n  ls\n```\nDone.")
    == [:prose("Run:"), :listing("sh", "  ls"), :prose("Done.")]
  expect blocks("```\nnever closed") == [:listing("", "never closed")]
  expect blocks("```ls -l```") == [:prose("```ls -l```")]
  expect blocks(" \n") == []
}

test "a word that touches a fence is still shown" {
  expect blocks("```\nreset-db\n```Never!") == [:listing("", "reset-db"), :prose("Never!")]
  expect blocks("```reset-db\n```") == [:listing("", "reset-db")]
}

test "no spacing on its fences' lines changes a code block" {
  (language, line_end) = (each("", "sh", "c++"), each("\n", "\r\n"))
  (indent, trail) = (each("", "  ", "\t"), each("", " ", "\t"))
  gap = each("", " ", "   ", "\t", "\u{a0}", " \u{3000}")
  lines = ["Run:", "{indent}```{gap}{language}{trail}", "make", "{indent}```{trail}", "Done."]
  expect blocks(lines.join(line_end))
    == [:prose("Run:"), :listing(language, "make"), :prose("Done.")]
}

test "backticks, a space and more don't end a block, and a sentence after them doesn't begin one" {
  expect blocks("```md\n``` sh\n```") == [:listing("md", "``` sh")]
  expect blocks("``` begins a block\nSee?") == [:prose("``` begins a block\nSee?")]
}

test "splitting text into blocks loses nothing but backticks and spacing" (choices: List<u8>) {
  pieces = ["```", "\n```", "\n", " ", "sh", "é!", "`"]
  text = choices.map(choice => pieces[Int(choice) % pieces.size]).join("")
  shown = blocks(text).map(block => match block {
    :prose(words) => copy words
    :listing(language, code) => language + code
  })

  expect ink_of(shown.join("")) == ink_of(text)
}

fn ink_of(text: Str) -> Text { text.replace("`", "").replace(" ", "").replace("\n", "") }

test "a link leaves out the punctuation around it" {
  expect spans("Café (https://a.example/é?b=1).")
    == [:plain("Café ("), :link("https://a.example/é?b=1"), :plain(").")]
  expect spans("http://a.example/Key_(lock)") == [:link("http://a.example/Key_(lock)")]
  expect spans("“https://a.example/b”") == [:plain("“"), :link("https://a.example/b"), :plain("”")]
  expect spans("javascript:alert(1)") == [:plain("javascript:alert(1)")]
}

test "a link is just its address, whatever sentence it's in" {
  address = each(
    "https://a.example",
    "http://a.example/Key_(lock)",
    "http://[::1]/?a[]",
    "https://a.example/Ann’s_A–Z",
  )
  (opening, closing) =
    each(("", ""), ("(", ")"), ("[", "]"), ("<", ">"), ("“", "”"), ("‘", "’"), ("«", "»"))
  rest = each("", ".", "…", ", then", "\u{a0}now", "。次に")
  expect spans("See {opening}{address}{closing}{rest}").filter(span => span is :link(_))
    == [:link(address)]
}

test "code isn't linked, and a lone backtick is kept" {
  expect spans("`http://a.example` or ` alone")
    == [:code("http://a.example"), :plain(" or ` alone")]
}

test "formatting a paragraph loses nothing but backticks" (choices: List<u8>) {
  pieces = ["`", "http://", "https://", "é", " ", ".", ")", "(", "a", "\n"]
  text = choices.map(choice => pieces[Int(choice) % pieces.size]).join("")
  shown = spans(text).map(span => match span {
    :plain(part) | :code(part) | :link(part) => copy part
  })

  expect shown.join("").replace("`", "") == text.replace("`", "")
}

expect without_formatting("Run `ls`:\n```sh\nls -l\n```") == "Run ls:\nls -l"

// ## Text that's written from its parts, so that which backticks are marks is known beforehand

type RunSize = Int where 1 <= it <= 4
type Part = word | link | stray(RunSize) | marked(RunSize, inner: RunSize)
type Section = line(List<Part>) | blank_line | block(has_language: Bool) | empty_block

// What someone types, what a reader should be left with, and which parts of that are code.
data Sample { typed: Text = "", shown: Text = "", code: List<Text> = [] }

fn Sample.add(edit self, other: Sample) {
  @typed += other.typed
  @shown += other.shown
  @code += other.code
}

fn unmarked(text: Str) -> Sample { Sample { typed: text, shown: text } }

// This goes from the line's end, and leaves out a stray run that a later one would close.
fn sample_line(parts: [Part]) -> Sample {
  var line = unmarked("\n"), later_runs = Set<Int>()
  for part in parts {
    var start = unmarked("é")
    match part {
      :word => start.add(unmarked(" word "))
      :link => start.add(unmarked("https://a.example "))
      :stray(size) => {
        if not later_runs.has(size) { start.add(unmarked("`".repeat(size))) }
        later_runs.add(size)
      }
      :marked(size, inner) => {
        marks = "`".repeat(size)
        code: Text = if inner == size { "ls -l" } else { "k7{"`".repeat(inner)}Qp2" }
        start.add(Sample { typed: "{marks}{code}{marks}", shown: code, code: [code] })
        later_runs.add(size)
        later_runs.add(inner)
      }
    }

    start.add(line)
    line = start
  }

  line
}

fn sample_of(sections: [Section]) -> Sample {
  var sample = Sample {}
  for section in sections {
    sample.add(match section {
      :line(parts) => sample_line(parts)
      :blank_line => unmarked("\n")
      :empty_block => unmarked("```\n \n```\n")
      :block(has_language) => {
        (language, code) = (if has_language { "sh" } else { "" }, "  echo `date`\n````")
        Sample { typed: "```{language}\n{code}\n```\n", shown: code, code: [code] }
      }
    })
  }

  sample
}

fn without_spacing(text: Str) -> Text { text.replace(" ", "").replace("\n", "") }

test "a screen and a list lose only the marks that set off code" (sections: List<Section>) {
  sample = sample_of(sections)
  var on_screen = "", code = List<Text>()
  for block in blocks(sample.typed) {
    pieces = match block {
      :prose(words) => spans(words)
      :listing(_, text) => [Span.code(text)]
    }

    for piece in pieces {
      if piece is :code(text) { code.push(text) }
      if piece is :plain(text) | :code(text) | :link(text) { on_screen += text }
    }
  }

  expect code == sample.code
  expect without_spacing(on_screen) == without_spacing(sample.shown)
  expect without_spacing(without_formatting(sample.typed)) == without_spacing(sample.shown)
}
