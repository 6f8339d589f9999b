import test_tabs { css, open_tab }
import server/scenarios { TestClient, anonymous, kill, start }
import ./account { join_by_form, joined }
import ./board { Request }
import ./main { play }

// Returns the question's id.
pub fn ask_about(asker: TestClient, title: Title) -> Text {
  asker.send(Server.questions.ask(Wording { title }))
}

test "a newcomer asks a question, and signing out clears every tab" with scenarios, test_tabs {
  play(() => {
    tab = open_tab("/")
    join_by_form(tab, "ann")
    tab.click("Ask a question")
    tab.type("Question", " ")
    tab.click("Post question")
    expect tab.is_visible("Ask your question in up to 150 characters.")
    tab.type("Question", "Where's the key?")
    tab.click("Post question")
    expect tab.is_visible("Where's the key?")

    other_tab = open_tab("/")
    other_tab.click("Account menu")
    other_tab.click("Sign out")
    expect tab.is_visible("Sign in") and not tab.is_visible("Where's the key?")
  })
}

test "a question is saved once, even if it's sent again after a crash" with scenarios {
  play(() => {
    ann = joined("ann")
    same_call = ann.with_header("idempotency-key", "k1")
    id = ask_about(same_call, "Where's the key?")
    kill()
    start([])
    expect ask_about(same_call, "Where's the key?") == id
    expect ann.send(Server.board.list(Request {})).summaries.size == 1
    expect anonymous().send(Server.board.list(Request {})) fails e and e.kind is :signed_out
  })
}

test "topics are counted however they're spelled, and narrow the list" with scenarios, test_tabs {
  play(() => {
    ann = joined("ann")
    _ = ann.send(Server.questions.ask(Wording { title: "Which printer?", topics: ["Office"] }))
    _ = ann.send(Server.questions.ask(Wording { title: "Which laptop?", topics: ["it"] }))
    tab = ann.open_tab("/ask")
    tab.type("Question", "Where's the key?")
    tab.paste("Topics", "#OFFICE, R&D, keys, doors,")
    tab.click("Post question")
    expect tab.is_visible("Choose up to three topics, of up to 24 characters each.")
    tab.click(css(".chip:nth-child(4) .chip-remove"))
    tab.click("Post question")

    tab.click("#r&d")
    expect tab.texts(css(".questions h3")) == ["Where's the key?"]
    expect tab.texts(css(".topic-picker button")) == ["office 2", "it 1", "keys 1", "r&d 1"]
    tab.click("office 2")
    expect tab.texts(css(".questions h3")) == ["Where's the key?", "Which printer?"]
    tab.click("office 2")
    expect tab.count(css(".questions h3")) == 3
  })
}
