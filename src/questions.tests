import calls { ExportCall }
import test_tabs { css, open_tab }
import server/scenarios { TestClient, anonymous, kill, start, wait }
import ./board { Request }
import ./helpers {
  accept_post, answered, ask_about, bookmark, join_by_form, joined, open_editor, reply_with,
  signed_in,
}
import ./main { play }
import ./replies
import ./threads

test "a newcomer asks a question, and signing out clears every tab" with scenarios, test_tabs {
  play(() => {
    tab = open_tab("/")
    join_by_form(tab, "ann")
    tab.click("Ask a question")
    tab.type("Question", " ")
    tab.click("Post question")
    expect tab.is_visible("Ask your question in up to 150 characters.")
    tab.type("Question", "Where's the key?")
    tab.click("Post question")
    expect tab.is_visible("Where's the key?")

    other_tab = open_tab("/")
    other_tab.click("Account menu")
    other_tab.click("Sign out")
    expect tab.is_visible("Sign in") and not tab.is_visible("Where's the key?")
  })
}

test "a question is saved once, even if it's sent again after a crash" with scenarios {
  play(() => {
    ann = joined("ann")
    same_call = ann.with_header("idempotency-key", "k1")
    id = ask_about(same_call, "Where's the key?")
    kill()
    start([])
    expect ask_about(same_call, "Where's the key?") == id
    expect ann.send(Server.board.list(Request {})).summaries.size == 1
    expect anonymous().send(Server.board.list(Request {})) fails e and e.kind is :signed_out
  })
}

test "saving a topic again doesn't change it" (choices: List<u8>) {
  pieces = ["#", " ", "\u{a0}", "IT", "İ", "\u{301}"]
  topic = usual_spelling(choices.map(choice => pieces[Int(choice) % pieces.size]).join(""))
  expect usual_spelling(topic) == topic
}

test "an asker rewords their question, and then deletes it" with scenarios, test_tabs {
  play(() => {
    ann = joined("ann")
    id = ann.send(Server.questions.ask(Wording { title: "Where's the kye?", topics: ["office"] }))
    tab = ann.open_tab("/questions/{id}")
    tab.click("Question menu")
    tab.click("Edit question")
    tab.type("Question", "Where's the key?")
    tab.paste("Topics", "Keys,")
    tab.click("Save")
    expect tab.texts(css("h1, .topic")) == ["Where's the key?", "#office", "#keys"]

    tab.click("Question menu")
    tab.click("Delete question")
    tab.click("Delete")
    expect tab.address() == "/" and tab.is_visible("All 0")
  })
}

test "a half-written question is still there after a look at a suggestion"
    with scenarios, test_tabs {
  play(() => {
    ann = joined("ann")
    _ = ask_about(ann, "Where can visitors park?")
    tab = ann.open_tab("/ask")
    tab.type("Question", "Can visitors have lunch?")
    tab.paste("Topics", "food,")
    wait(2s)
    tab.click("Where can visitors park?")
    tab.back()
    tab.click("Post question")
    expect tab.texts(css("h1, .topic")) == ["Can visitors have lunch?", "#food"]
    tab.visit("/ask")
    expect tab.value("Question") == ""
  })
}

test "an edit outlasts its dialog, unless it's canceled" with scenarios, test_tabs {
  play(() => {
    ann = joined("ann")
    tab = ann.open_tab("/questions/{ask_about(ann, "Where's the key?")}")
    open_editor(tab)
    tab.type("Details", "The one to the safe.")
    tab.press("escape")
    open_editor(tab)
    expect tab.value("Details") == "The one to the safe."
    tab.click("Cancel")
    open_editor(tab)
    expect tab.value("Details") == ""
  })
}

fn is_allowed<T: Owned>(user: TestClient, call: ExportCall<T>) -> Bool {
  status = user.post_call(call).status()
  expect status is 200 | 403
  status == 200
}

// Tries to edit and then delete a question, and checks that its screen offered just what worked.
fn can_edit_and_delete(user: TestClient, id: Str) -> (Bool, Bool) {
  thread = user.send(Server.threads.get(id))
  wording = thread.outline.wording
  was_edited = is_allowed(user, Server.questions.update(id, Edit.of(wording, wording)))
  was_deleted = is_allowed(user, Server.questions.delete(Seen.of(thread.outline)))
  expect (thread.may_edit, thread.may_delete) == (was_edited, was_deleted)
  (was_edited, was_deleted)
}

test "an asker can delete until there's a reply, and edit until there's an answer" with scenarios {
  play(() => {
    (ann, bo) = (joined("ann"), joined("bo"))
    id = ask_about(ann, "Where's the key?")
    expect can_edit_and_delete(bo, id) == (false, false)
    post = reply_with(bo, id, "Under the mat.")
    expect can_edit_and_delete(ann, id) == (true, false)
    accept_post(ann, post)
    expect can_edit_and_delete(ann, id) == (false, false)

    bookmark(bo, id)
    other = answered(ann, bo, "Which printer?")
    expect can_edit_and_delete(signed_in("admin"), id) == (true, true)
    expect bo.send(Server.threads.get(id)) fails e and e.kind is :not_found
    expect bo.send(Server.threads.get(other)).history.size == 1
  })
}

test "a question isn't deleted along with a reply that the moderator hasn't seen" with scenarios {
  play(() => {
    (ann, admin) = (joined("ann"), signed_in("admin"))
    id = ask_about(ann, "Where's the key?")
    seen = Seen.of(admin.send(Server.threads.get(id)).outline)
    _ = reply_with(ann, id, "Under the mat.")
    expect admin.send(Server.questions.delete(seen)) fails e and e.code == "changed_elsewhere"
  })
}

test "a question isn't deleted if a reply that the moderator saw has been swapped for another"
    with scenarios {
  play(() => {
    (ann, admin) = (joined("ann"), signed_in("admin"))
    id = ask_about(ann, "Where's the key?")
    useless = reply_with(ann, id, "Anyone?")
    seen = Seen.of(admin.send(Server.threads.get(id)).outline)
    ann.send(Server.replies.delete(Seen.of(useless)))
    _ = reply_with(ann, id, "Under the mat.")
    expect admin.send(Server.questions.delete(seen)) fails e and e.code == "changed_elsewhere"
  })
}
