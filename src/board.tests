import test_tabs { BrowserTab, css }
import server/scenarios { becomes_true, day, move_clock, wait }
import ./helpers {
  answered, ask_about, bookmark, challenge_answer, confirm_answer, joined, reply_with, signed_in,
  skip_days,
}
import ./main { play }
import ./questions { Wording }

with scenarios, test_tabs

fn titles_on(tab: BrowserTab) -> List<Text> { tab.texts(css(".questions h3")) }

test "each tab has its questions, and a challenged one counts as open" {
  play(() => {
    (ann, bo) = (joined("ann"), joined("bo"))
    (keys, printer) = (answered(ann, bo, "Keys"), answered(ann, bo, "Printer"))
    for title in ["Lunch", "Parking", "Post"] { _ = answered(ann, bo, title) }
    _ = ask_about(bo, "Wi-Fi")
    _ = reply_with(ann, keys, "Thanks!")
    bookmark(bo, keys)
    skip_days(31)
    confirm_answer(signed_in("ann"), keys)
    challenge_answer(signed_in("ann"), printer)
    skip_days(15)

    tab = signed_in("ann").open_tab("/")
    expect tab.texts(css("[role=tab]")) == ["All 6", "Open 2", "Fresh 1", "Stale 3"]
    tab.click("Stale 3")
    expect titles_on(tab) == ["Post", "Parking", "Lunch"]
    tab.click("Open 2")
    expect tab.texts(css(".questions h3, .questions .status-badge"))
      == ["Wi-Fi", "Open", "Printer", "Reopened"]
    tab.click("Fresh 1")
    expect tab.texts(css(".gist > *"))
      == ["Keys", "Under the mat.", "ann asked 1 month ago · 2 replies"]
    expect tab.texts(css(".freshness small")) == ["Best before May 31, 2027"]
    expect tab.texts(css(".bookmark[aria-pressed=false]")) == ["1"]
    expect tab.name_of(css(".time-left")) == "45 of 60 days left"
  })
}

test "an answer goes stale on a screen that's been left open" {
  play(() => {
    _ = answered(joined("ann"), joined("bo"))
    move_clock(day * 30 - 1m)
    tab = signed_in("ann").open_tab("/")
    expect tab.texts(css(".questions .status-badge")) == ["Fresh"]
    expect becomes_true(2m, () => tab.texts(css(".questions .status-badge")) == ["Stale"])
  })
}

test "a search finds titles and then answers, but not other replies" {
  play(() => {
    ann = joined("ann")
    _ = ask_about(ann, "When is the café open?")
    _ = answered(ann, ann, "Where's lunch?", "In the Cafe.")
    _ = reply_with(ann, ask_about(ann, "Where's the key?"), "Try the cafe.")
    tab = ann.open_tab("/")
    tab.type("Search", "CAFE")
    wait(1s)
    expect titles_on(tab) == ["When is the café open?", "Where's lunch?"]
    expect tab.texts(css("[role=tab]")) == ["All 2", "Open 1", "Fresh 1", "Stale 0"]
    tab.type("Search", "cafe zebra")
    wait(1s)
    expect tab.is_visible("Nothing matches. Try fewer words, or ask it yourself.")
  })
}

test "a search for a symbol finds just the questions that have it" {
  play(() => {
    ann = joined("ann")
    for title in ["Is lunch capped at €15?", "Where is the printer?"] { _ = ask_about(ann, title) }
    tab = ann.open_tab("/")
    expect search_on(tab, " € ") == ["Is lunch capped at €15?"]
    expect search_on(tab, "£").is_empty()
    expect search_on(tab, "   ") == ["Where is the printer?", "Is lunch capped at €15?"]
  })
}

test "a search ignores a +, a # or an emoji beside its words" {
  play(() => {
    (ann, title) = (joined("ann"), "How do I get the printer on the wifi?")
    _ = answered(ann, joined("bo"), title, "Dial 1234 for IT.")
    tab = ann.open_tab("/")
    for typed in [
      "printer + wifi",
      "+printer +wifi",
      "printer+wifi",
      "1234#",
      "printer \u{1f5a8}\u{fe0f}",
      "printer \u{2764}\u{fe0f}",
    ] {
      expect search_on(tab, typed) == [title]
    }

    expect search_on(tab, "printer + scanner").is_empty()
  })
}

test "a search tells C++ and C# from C" {
  play(() => {
    ann = joined("ann")
    for title in ["Which C++ compiler?", "Which C# editor?", "Which C compiler?"] {
      _ = ask_about(ann, title)
    }

    tab = ann.open_tab("/")
    expect search_on(tab, "c++") == ["Which C++ compiler?"]
    expect search_on(tab, "c#") == ["Which C# editor?"]
    expect search_on(tab, "+") == ["Which C++ compiler?"]
  })
}

test "a search reads only its first 600 bytes" {
  play(() => {
    ann = joined("ann")
    _ = ask_about(ann, "Where is the printer?")
    tab = ann.open_tab("/")
    (spaces, is_found) = each((593, true), (592, false))
    tab.paste("Search", "printer{" ".repeat(spaces)}zebra")
    wait(1s)
    expect titles_on(tab).has("Where is the printer?") == is_found
  })
}

fn search_on(tab: BrowserTab, typed: Str) -> List<Text> {
  tab.type("Search", typed)
  wait(1s)
  titles_on(tab)
}

test "a search with no word finds its text in each of the usual places, and nothing like it" {
  (wanted, lookalike) = each(
    ("€", "£"),
    ("?!", "!?"),
    ("#", "*"),
    ("##", "C#"),
    ("+/-", "C++"),
    ("$ $", "$"),
    ("❤\u{fe0f}", "⚠\u{fe0f}"),
    ("\u{301}", "e"),
  )
  play(() => {
    ann = joined("ann")
    text: Text = "q{wanted}z"
    in_title = ask_about(ann, text)
    in_details = ann.send(Server.questions.ask(Wording { title: "Details", details: text }))
    in_topics = ann.send(Server.questions.ask(Wording { title: "Topics", topics: [text] }))
    in_answer = answered(ann, ann, "Answer", text)
    _ = reply_with(ann, ask_about(ann, "Other reply"), text)
    _ = ann.send(Server.questions.ask(Wording { title: lookalike, details: lookalike }))

    found = ann.send(Server.board.list(Request { search: " {wanted}\u{a0}" })).summaries
    expect found.map(it => copy it.id) == [in_title, in_answer, in_topics, in_details]
  })
}

test "the second page of questions starts where the first one ends" {
  play(() => {
    ann = joined("ann")
    expect ann.open_tab("/").has_text(css(".empty"), "Nobody has asked anything yet.")
    for number in 1..=22 { _ = ask_about(ann, "Q{number}") }
    tab = ann.open_tab("/")
    expect titles_on(tab).size == 20 and titles_on(tab)[19] == "Q3"
    tab.click("Next page")
    expect titles_on(tab) == ["Q2", "Q1"]
    tab.type("Search", "q")
    wait(1s)
    expect titles_on(tab)[0] == "Q22"

    (asked_for, given) = each((Int.max_value(), 2), (-1, 1))
    expect ann.send(Server.board.list(Request { page: asked_for })).page == given
  })
}

test "someone who is asking is shown the closest questions first" {
  play(() => {
    ann = joined("ann")
    _ = answered(ann, ann, "Where can visitors park?", "Level B1.")
    for title in ["Can a visitor have lunch?", "Where can I print?"] { _ = ask_about(ann, title) }
    tab = ann.open_tab("/ask")
    tab.type("Question", "Where can my visitor park")
    wait(1s)
    expect tab.texts(css(".similar a, .similar p"))
      == ["Where can visitors park?", "Level B1.", "Can a visitor have lunch?"]
  })
}

test "each question in the list has its own asker and bookmark" {
  play(() => {
    (ann, bo) = (joined("ann"), joined("bo"))
    _ = (ask_about(ann, "Keys"), ask_about(bo, "Lunch"))
    tab = ann.open_tab("/")
    tab.click("Bookmark Keys")
    skip_days(3)
    tab.reload()
    expect tab.texts(css(".gist small"))
      == ["bo asked 3 days ago · 0 replies", "ann asked 3 days ago · 0 replies"]
    expect tab.texts(css(".bookmark")) == ["0", "1"]
    expect tab.name_of(css(".bookmark[aria-pressed=true]")) == "Bookmark Keys"
  })
}
