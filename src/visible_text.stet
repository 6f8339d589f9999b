// What people write has to leave something to read. The saved types can't ask for that, since
// earlier releases saved text that doesn't, and it still has to open.
import calls
import unicode

// Each has the name of its field in a form, and the message that its type gives for empty text.
// A form that edits a single text has no name for it, and shows the message at its end.
//
// The messages repeat those in state.stet, because a `where` can't take its message from a
// constant. A test keeps them the same.
pub table RequiredText | field: Str?    | message: Str {
  user_name            | "name"         | "Enter a name of up to 100 characters."
  title                | "title"        | "Ask your question in up to 150 characters."
  new_reply            | "text"         | "Write a reply of up to 5,000 characters."
  edited_reply         | none           | "Write a reply of up to 5,000 characters."
  challenge            | "what_changed" | "Say what has changed, in up to 1,000 characters."
}

pub fn check_visible(required: RequiredText, text: Str) {
  if not is_visible(text) { fail calls.invalid(required.message, field: required.field) }
}

pub fn is_visible(text: Str) -> Bool {
  for char in text.chars {
    is_blank = char.is_space() or unicode.category(char) is :control
    if not is_blank and not unicode.is_default_ignorable(char) { return true }
  }

  false
}
