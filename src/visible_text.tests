// Text that leaves nothing to read is refused as empty text is.
import calls { Edit }
import json
import test_tabs { BrowserTab, open_tab }
import server/backend { Now, fake_user }
import server/saved_state
import server/scenarios
import ./helpers { ask_about, joined, open_editor, reply_with, signed_in, stale_rate }
import ./main { play }
import ./questions { Wording }
import ./replies
import ./state { Question, Reply, ReplyText, Title, UserName, WhatChanged, empty_board }
import ./threads

const invisible = "\u{200b} \u{2060}"

test "text is visible just if it has a character that shows" (choices: List<u8>) {
  spaces_and_controls = [" ", "\n", "\u{a0}", "\u{2028}", "\u{3000}", "\u{0}", "\u{7f}", "\u{9f}"]
  ignorables = ["\u{ad}", "\u{200b}", "\u{202e}", "\u{3164}", "\u{fe0f}", "\u{feff}", "\u{e0041}"]
  pieces = spaces_and_controls[..] + ignorables
  padding = choices.map(choice => pieces[Int(choice) % pieces.size]).join("")
  expect not is_visible(padding)
  expect is_visible("{padding}{each("a", ".", "€", "字", "👩\u{200d}💻")}{padding}")
}

fn read_empty(required: RequiredText) -> Text {
  match required {
    :user_name => json.decode<UserName>(`""`)
    :title => json.decode<Title>(`""`)
    :new_reply | :edited_reply => json.decode<ReplyText>(`""`)
    :challenge => json.decode<WhatChanged>(`""`)
  }
}

test "invisible text gets the message that its type gives for empty text" (required: RequiredText) {
  expect read_empty(required) fails e and e.reason.text() == required.message
}

// Sends a form with nothing to see in one field, and returns what the page then shows.
// Only a reply's editor can't have its field marked.
fn send_invisible(tab: BrowserTab, field: Str, button: Str) -> Text {
  tab.type(field, invisible)
  tab.click(button)
  if field != "Reply" { expect tab.attribute(field, "aria-invalid") == "true" }
  tab.screen()
}

test "an invisible title is refused, whether it's new or an edit" with scenarios, test_tabs {
  play(() => {
    (ann, refusal) = (joined("ann"), "Ask your question in up to 150 characters.")
    expect send_invisible(ann.open_tab("/ask"), "Question", "Post question").contains(refusal)
    tab = ann.open_tab("/questions/{ask_about(ann, "Where's the key?")}")
    open_editor(tab)
    expect send_invisible(tab, "Question", "Save").contains(refusal)
  })
}

test "an invisible reply is refused, whether it's new or an edit" with scenarios, test_tabs {
  play(() => {
    (ann, refusal) = (joined("ann"), "Write a reply of up to 5,000 characters.")
    post = reply_with(ann, ask_about(ann, "Where's the key?"), "Anyone?")
    tab = ann.open_tab("/questions/{post.question_id}")
    tab.click("Edit your reply")
    (field, button) = each(("Your reply", "Post reply"), ("Reply", "Save"))
    expect send_invisible(tab, field, button).contains(refusal)
  })
}

test "an invisible challenge is refused" with scenarios, test_tabs {
  play(() => {
    id = stale_rate()
    tab = signed_in("ann").open_tab("/questions/{id}")
    tab.click("Something has changed")
    expect send_invisible(tab, "What has changed?", "Reopen the question")
      .contains("Say what has changed, in up to 1,000 characters.")
  })
}

test "an invisible name is refused, whether it's for joining or for an invitation"
    with scenarios, test_tabs {
  play(() => {
    (tab, refusal) = (open_tab("/", browser: "phone"), "Enter a name of up to 100 characters.")
    tab.click("Create an account")
    tab.type("Email", "ann@example.com")
    tab.type("Password", "a-password")
    expect send_invisible(tab, "Name", "Join").contains(refusal)

    office = signed_in("admin").open_tab("/people")
    office.type("Their email", "ann@example.com")
    expect send_invisible(office, "Their name", "Invite").contains(refusal)
  })
}

test "an emoji keeps the joiner that's inside it" with scenarios {
  play(() => {
    ann = joined("ann")
    expect reply_with(ann, ask_about(ann, "Who?"), "👩\u{200d}💻").text == "👩\u{200d}💻"
  })
}

test "invisible text that's already saved can be opened, left as it is, or mended" {
  now: Now = Moment.epoch()
  var saved = empty_board(), tx = saved_state.fake_tx("ann", now)
  saved.names.put("ann", invisible)
  saved.questions.put("q", Question {
    asker_id: "ann",
    asked_at: now,
    title: invisible,
    details: "",
  })

  saved.replies.put(("q", "r"), Reply { author_id: "ann", posted_at: now, text: invisible })
  ann = fake_user("ann")
  as_read = threads.get(ann, saved, now, "q").outline.wording

  var db = copy saved
  wording = Wording { title: each(invisible, "Keys?"), details: "The safe's.", topics: ["office"] }
  text: ReplyText = each(invisible, "Anyone?")
  expect questions.update(ann, edit db, edit tx, "q", Edit.of(as_read, wording)) == wording
  expect replies.update(ann, edit db, "q", "r", Edit.of(invisible, text)) == text
  saved_state.run_rules(saved, db, edit tx)
  expect tx.broken_rule is none
}
