test "a fence sets code apart, and keeps its indentation" {
  expect blocks("Run:\n\n```sh\n  ls\n```\nDone.")
    == [:prose("Run:"), :listing("sh", "  ls"), :prose("Done.")]
  expect blocks("```\nnever closed") == [:listing("", "never closed")]
  expect blocks("```ls -l```") == [:prose("```ls -l```")]
  expect blocks(" \n") == []
}

test "a word that touches a fence is still shown" {
  expect blocks("```\nreset-db\n```Never!") == [:listing("", "reset-db"), :prose("Never!")]
  expect blocks("```reset-db\n```") == [:listing("", "reset-db")]
}

test "splitting text into blocks loses nothing but backticks and spacing" (choices: List<u8>) {
  pieces = ["```", "\n```", "\n", " ", "sh", "é!", "`"]
  text = choices.map(choice => pieces[Int(choice) % pieces.size]).join("")
  shown = blocks(text).map(block => match block {
    :prose(words) => copy words
    :listing(language, code) => language + code
  })

  expect ink_of(shown.join("")) == ink_of(text)
}

fn ink_of(text: Str) -> Text { text.replace("`", "").replace(" ", "").replace("\n", "") }

test "a link leaves out the punctuation around it" {
  expect spans("Café (https://a.example/é?b=1).")
    == [:plain("Café ("), :link("https://a.example/é?b=1"), :plain(").")]
  expect spans("http://a.example/Key_(lock)") == [:link("http://a.example/Key_(lock)")]
  expect spans("“https://a.example/b”") == [:plain("“"), :link("https://a.example/b"), :plain("”")]
  expect spans("javascript:alert(1)") == [:plain("javascript:alert(1)")]
}

test "a link is just its address, whatever sentence it's in" {
  address = each(
    "https://a.example",
    "http://a.example/Key_(lock)",
    "http://[::1]/?a[]",
    "https://a.example/Ann’s_A–Z",
  )
  (opening, closing) =
    each(("", ""), ("(", ")"), ("[", "]"), ("<", ">"), ("“", "”"), ("‘", "’"), ("«", "»"))
  rest = each("", ".", "…", ", then", "\u{a0}now", "。次に")
  expect spans("See {opening}{address}{closing}{rest}").filter(span => span is :link(_))
    == [:link(address)]
}

test "code isn't linked, and a lone backtick is kept" {
  expect spans("`http://a.example` or ` alone")
    == [:code("http://a.example"), :plain(" or ` alone")]
}

test "formatting a paragraph loses nothing but backticks" (choices: List<u8>) {
  pieces = ["`", "http://", "https://", "é", " ", ".", ")", "(", "a", "\n"]
  text = choices.map(choice => pieces[Int(choice) % pieces.size]).join("")
  shown = spans(text).map(span => match span {
    :plain(part) | :code(part) | :link(part) => copy part
  })

  expect shown.join("").replace("`", "") == text.replace("`", "")
}

expect without_formatting("Run `ls`:\n```sh\nls -l\n```") == "Run ls:\nls -l"
