test "an excerpt has all of an answer that has no code, or else its start and an ellipsis" (
  choices: List<u8>,
) {
  pieces = [
    "é",
    "漢",
    "❤\u{fe0f}",
    "\u{1b}[1m",
    "\u{200b}",
    "\t",
    "\r",
    "a`b\n",
    "0123456789".repeat(5),
  ]
  text = "A" + choices.map(choice => pieces[Int(choice) % pieces.size]).join("")
  (whole, excerpt) = (unicode.words(text).join(" "), excerpt_of(text))
  if excerpt.strip_suffix("…") is some(start) {
    expect whole.starts_with(start) and unicode.display_width(whole) > 160
  } else {
    expect excerpt == whole
  }
}
