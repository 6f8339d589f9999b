// What a question's screen tells of its answer.
import test_tabs { css }
import server/scenarios { wait }
import ./helpers {
  accept_post, answered, ask_about, challenge_answer, confirm_answer, invited, joined, label_on,
  namesake_of, open_question, reply_with, reword, rule_on, signed_in, skip_days, stale_rate,
}
import ./main { play }
import ./questions { Wording }

with scenarios, test_tabs

// ## The days that are left

test "an accepted reply counts down its month, and then goes stale" {
  play(() => {
    id = ask_about(joined("ann"), "Where's the key?")
    _ = reply_with(joined("bo"), id, "Under the mat.")
    tab = open_question("ann", id)
    expect tab.is_visible("No answer yet")
    tab.click("Accept as the answer: bo's reply")
    expect label_on(tab) == ["Fresh", "Best before Mar 31, 2027", "1 mo"]
    expect tab.texts(css(".answer .writing, .answer strong")) == ["Under the mat.", "bo"]
    expect tab.is_visible("Accepted by ann on Mar 1, 2027") and tab.count(css(".reply")) == 0

    skip_days(21)
    tab.reload()
    expect tab.is_visible("9 of 30 days left. A confirmation after that earns it 2 months.")
    expect tab.attribute(css(".time-left > div"), "style") is some(style) and style.contains("30%")

    skip_days(9)
    expect label_on(open_question("bo", id)) == ["Stale", "Stale since Mar 31, 2027", "1 mo"]
  })
}

test "a confirmed answer counts down its longer life, and then offers the next" {
  play(() => {
    id = stale_rate()
    confirm_answer(signed_in("ann"), id)
    skip_days(45)
    tab = open_question("mo", id)
    expect tab.has_text(css("hgroup"), "ann asked 2 months ago")
    expect tab.is_visible("15 of 60 days left. A confirmation after that earns it 4 months.")
    expect tab.attribute(css(".time-left > div"), "style") is some(style) and style.contains("25%")

    skip_days(15)
    tab.reload()
    expect tab.is_visible("Its 60 days have run out. The next confirmation earns it 4 months.")
    expect tab.has_text(css(".callout"), "it will be fresh for 4 months.")
  })
}

// ## History

test "the history says who did what and when, with the newest first" {
  play(() => {
    id = stale_rate()
    (ann, bo, mo) = (signed_in("ann"), signed_in("bo"), signed_in("mo"))
    challenge_answer(ann, id, "It's 50p now.")
    rule_on(mo, id, :keep)
    confirm_answer(mo, id)
    accept_post(ann, reply_with(mo, id, "50p"))
    _ = answered(ann, bo, "Which printer?")
    skip_days(30)
    challenge_answer(signed_in("bo"), id, "It's 55p now.")
    rule_on(signed_in("admin"), id, :retire)

    tab = open_question("ann", id)
    expect tab.texts(css(".history p")) == [
      "Admin settled the challenge, and retired mo's answer",
      "bo challenged it: “It's 55p now.”",
      "ann replaced the answer with mo's reply",
      "mo confirmed it for 2 months",
      "mo settled the challenge, and kept bo's answer",
      "ann challenged it: “It's 50p now.”",
      "ann accepted bo's reply",
    ]
    dates = tab.texts(css(".history small"))
    expect (dates[0], dates[3], dates[6]) == ("Apr 30, 2027", "Mar 31, 2027", "Mar 1, 2027")
  })
}

test "the history says when people accept their own reply, and isn't fooled by a namesake" {
  play(() => {
    (namesake, ann) = (namesake_of("ann"), joined("ann"))
    id = answered(ann, ann)
    accept_post(ann, reply_with(namesake, id, "At reception."))
    accept_post(ann, reply_with(ann, id, "On its hook."))
    expect open_question("ann", id).texts(css(".history p")) == [
      "ann replaced the answer with their own reply",
      "ann replaced the answer with ann's reply",
      "ann accepted their own reply",
    ]
  })
}

// ## "Not checked by a coworker"

// Looks at the screen of Ann's only question and at each of her lists, which all have to agree.
fn is_marked(id: Str) -> Bool {
  (tab, mark) = (open_question("ann", id), "Not checked by a coworker")
  is_on_its_screen = tab.is_visible(mark)
  for address in ["/", "/for-you?shelf=asked", "/ask"] {
    tab.visit(address)
    if address == "/ask" { tab.type("Question", "door") }
    wait(1s)
    expect tab.is_visible("Door code?") and tab.is_visible(mark) == is_on_its_screen
  }

  tab.close()
  is_on_its_screen
}

test "an answer that its author accepted is marked until a coworker confirms it" {
  play(() => {
    (ann, _) = (joined("ann"), joined("bo"))
    id = answered(ann, ann, "Door code?", "1234")
    expect is_marked(id) and label_on(open_question("bo", id))[0] == "Fresh"
    skip_days(31)
    expect is_marked(id) and label_on(open_question("bo", id))[0] == "Stale"

    accept_post(signed_in("ann"), reply_with(signed_in("ann"), id, "5678"))
    expect is_marked(id)
    expect label_on(open_question("bo", id)) == ["Fresh", "Best before May 1, 2027", "1 mo"]
    skip_days(30)
    confirm_answer(signed_in("bo"), id)
    expect not is_marked(id)
    expect label_on(open_question("bo", id)) == ["Fresh", "Best before Jun 30, 2027", "2 mo"]
  })
}

test "a challenge, a ruling or a rewording doesn't count as a coworker's check" {
  play(() => {
    (id, (mo, _)) = (ask_about(joined("ann"), "Door code?"), invited("mo", :moderator))
    accept_post(mo, reply_with(mo, id, "1234"))
    skip_days(30)
    challenge_answer(signed_in("ann"), id)
    expect is_marked(id)
    rule_on(signed_in("admin"), id, :keep)
    reword(signed_in("admin"), id, Wording { title: "Door code?", details: "At the back." })
    expect is_marked(id)
  })
}
