// Making a challenge, withdrawing it, and each way in which a moderator settles it.
import calls { Seen }
import test_tabs { css }
import server/scenarios { TestClient, becomes_true, kill, start }
import ../share/happening { Happening }
import ./answers
import ./for_you
import ./helpers {
  accept_post, answer_to, answered, challenge_answer, challenge_in_april, challenged_rate,
  confirm_answer, fresh_rate, label_on, open_question, race, reply_with, reword, rule_on,
  set_end_date, signed_in, skip_days, stale_rate, tabs_with, to_do_for, withdraw_challenge,
}
import ./main { play }
import ./moderation
import ./questions { Wording }
import ./state { Details, ReplyText, Title, WhatChanged }
import ./threads

with scenarios, test_tabs

// ## Challenging

test "a challenge reopens a fresh answer, whose lifespan keeps running until it's kept" {
  play(() => {
    id = fresh_rate()
    skip_days(10)
    cy = open_question("cy", id)
    cy.click("Something has changed")
    cy.type("What has changed?", "It's 50p now.")
    cy.click("Reopen the question")
    expect label_on(cy) == ["Reopened", "Challenged Mar 11, 2027", "1 mo"]
    cy.visit("/")
    expect cy.texts(css(".freshness small")) == ["Challenged Mar 11, 2027"]
    expect tabs_with(id) == [:everything, :open]
    expect to_do_for("bo") == ["Your answer was challenged", "Mileage rate?"]
    expect accept_post(signed_in("ann"), reply_with(signed_in("cy"), id, "50p")) fails e
      and e.message.contains("a moderator has to decide")

    skip_days(5)
    mo = signed_in("mo").open_tab("/moderation")
    mo.click("Settle Mileage rate?")
    mo.click("Keep the answer")
    expect label_on(mo) == ["Fresh", "Best before Mar 31, 2027", "1 mo"]
    expect answer_to(signed_in("cy"), id).days_left == 15
    expect confirm_answer(signed_in("cy"), id) fails e and e.message.contains("already fresh")
  })
}

test "a challenge reopens the question, and only a moderator can close it again" {
  play(() => {
    id = stale_rate()
    (ann, bo) = (signed_in("ann"), signed_in("bo"))
    challenge_answer(bo, id)
    post = reply_with(bo, id, "50p")
    expect confirm_answer(ann, id) fails e and e.message.contains("a moderator has to settle")
    expect challenge_answer(ann, id) fails e and e.message.contains("already been challenged")
    expect accept_post(ann, post) fails e and e.message.contains("a moderator has to decide")
    expect rule_on(ann, id, each(:keep, :keep_and_confirm, :retire)) fails e
      and e.kind is :forbidden
    expect answer_to(ann, id).status is :reopened
  })
}

test "a reader says what has changed, and a moderator accepts their reply instead" {
  play(() => {
    id = stale_rate()
    ann = open_question("ann", id)
    ann.click("Something has changed")
    ann.type("What has changed?", " ")
    ann.click("Reopen the question")
    expect ann.is_visible("Say what has changed, in up to 1,000 characters.")
    ann.type("What has changed?", "It's 50p now.")
    ann.click("Reopen the question")
    expect label_on(ann) == ["Reopened", "Challenged Mar 31, 2027", "1 mo"]
    ann.type("Your reply", "50p")
    ann.click("Post reply")
    expect not ann.is_visible("Keep the answer")
      and not ann.is_visible("Accept instead: ann's reply")

    mo = open_question("mo", id)
    expect mo.texts(css(".challenge h3, .challenge .writing"))
      == ["ann says that this has changed", "It's 50p now."]
    mo.click("Accept instead: ann's reply")
    mo.click("Replace")
    expect becomes_true(3s, () => label_on(ann) == ["Fresh", "Best before Apr 30, 2027", "1 mo"])
  })
}

test "a half-written challenge isn't lost when someone else confirms the answer" {
  play(() => {
    id = stale_rate()
    ann = open_question("ann", id)
    ann.click("Something has changed")
    ann.type("What has changed?", "It's 50p now.")
    confirm_answer(signed_in("mo"), id)
    expect becomes_true(3s, () => ann.is_visible("Fresh"))
    expect ann.has_text(css("body"), "It's 50p now.")
  })
}

test "of a confirmation and a challenge at once, just one counts" {
  play(() => {
    id = stale_rate()
    (ann, mo) = (signed_in("ann"), signed_in("mo"))
    seen = Seen.of(answer_to(ann, id).version)
    statuses = race([
      ann.new_call(Server.answers.confirm(seen)),
      mo.new_call(Server.answers.challenge(seen, "It's 50p now.")),
    ])
    expect (statuses, answer_to(ann, id).status) is ([200, 400], :fresh) | ([403, 200], :reopened)
  })
}

// ## Withdrawing

test "only its challenger can withdraw a challenge" {
  play(() => {
    id = fresh_rate()
    skip_days(10)
    challenge_answer(signed_in("cy"), id, "It's 50p now.")
    for name in ["ann", "bo", "mo"] {
      expect not open_question(name, id).is_visible("Withdraw my challenge")
      expect withdraw_challenge(signed_in(name), id) fails e and e.kind is :forbidden
    }

    skip_days(2)
    cy = open_question("cy", id)
    cy.click("Withdraw my challenge")
    expect label_on(cy) == ["Fresh", "Best before Mar 31, 2027", "1 mo"]
    expect cy.name_of(css(".time-left")) == "18 of 30 days left"
    expect cy.texts(css(".history p, .history small")) == [
      "cy withdrew their challenge", "Mar 13, 2027",
      "cy challenged it: “It's 50p now.”", "Mar 11, 2027",
      "ann accepted bo's reply", "Mar 1, 2027",
    ]
  })
}

test "a moderator who withdraws their challenge after the end date leaves the answer ended" {
  play(() => {
    id = fresh_rate()
    set_end_date(signed_in("bo"), id, "2027-03-11")
    challenge_answer(signed_in("mo"), id)
    skip_days(15)
    tab = open_question("mo", id)
    expect tab.texts(css(".challenge button"))
      == ["Keep the answer", "Retire the answer", "Withdraw my challenge"]
    expect tab.texts(css(".shelf-life p")) == [
      "It can't be confirmed while it's challenged. A replacement would start again at 1 month.",
    ]

    tab.click("Withdraw my challenge")
    expect tab.texts(css(".history p"))[0] == "mo withdrew their challenge"
    expect tab.texts(css(".stamp")) == ["Ended Mar 11, 2027"]
    expect tab.texts(css(".shelf-life p"))
      == ["It has ended, so it can't be confirmed. A replacement would start again at 1 month."]
  })
}

test "of a withdrawal and a retirement at once, just one is saved" {
  play(() => {
    id = fresh_rate()
    (cy, mo) = (signed_in("cy"), signed_in("mo"))
    challenge_answer(cy, id)
    seen = Seen.of(answer_to(cy, id).version)
    statuses = race([
      cy.new_call(Server.answers.withdraw(seen)),
      mo.new_call(Server.moderation.settle(seen, :retire)),
    ])
    thread = cy.send(Server.threads.get(id))
    expect thread.history.size == 3
    expect (statuses, thread.answer?.status) is ([200, 403], some(:fresh)) | ([403, 200], none)
  })
}

// ## Keeping, replacing and retiring

test "a moderator keeps an answer after one challenge, and retires it after another" {
  play(() => {
    id = stale_rate()
    challenge_answer(signed_in("ann"), id)
    mo = open_question("mo", id)
    mo.click("Keep the answer")
    expect label_on(mo) == ["Stale", "Stale since Mar 31, 2027", "1 mo"]

    challenge_answer(signed_in("bo"), id)
    mo.reload()
    mo.click("Retire the answer")
    mo.click("Retire")
    expect mo.is_visible("No answer yet") and mo.is_visible("Former answer")
  })
}

test "an answer that's kept after its lifespan has run out has been stale since then" {
  play(() => {
    id = fresh_rate()
    skip_days(10)
    challenge_answer(signed_in("cy"), id)
    skip_days(25)
    rule_on(signed_in("mo"), id, :keep)
    expect label_on(open_question("cy", id)) == ["Stale", "Stale since Mar 31, 2027", "1 mo"]
  })
}

test "an answer that's kept is stale again, and hasn't lost the lifespan that it earned" {
  play(() => {
    id = stale_rate()
    confirm_answer(signed_in("ann"), id)
    skip_days(60)
    ann = signed_in("ann")
    challenge_answer(ann, id)
    rule_on(signed_in("mo"), id, :keep)
    expect answer_to(ann, id).status is :stale
    confirm_answer(ann, id)
    expect answer_to(ann, id).days_left == 120
  })
}

test "a moderator's replacement starts again at one month" {
  play(() => {
    id = stale_rate()
    confirm_answer(signed_in("ann"), id)
    skip_days(60)
    ann = signed_in("ann")
    challenge_answer(ann, id)
    accept_post(signed_in("mo"), reply_with(ann, id, "50p"))
    answer = answer_to(ann, id)
    expect answer.status is :fresh and answer.days_left == 30 and answer.text == "50p"
  })
}

test "an asker can't bring back a retired answer, but can accept a new one" {
  play(() => {
    id = stale_rate()
    ann = signed_in("ann")
    challenge_answer(ann, id)
    rule_on(signed_in("mo"), id, :retire)
    thread = ann.send(Server.threads.get(id))
    expect thread.answer is none
    expect accept_post(ann, thread.replies[0].post) fails e and e.kind is :forbidden
    accept_post(ann, reply_with(ann, id, "50p"))
  })
}

test "an asker can't bring back a retired answer as a reply of their own" {
  play(() => {
    id = stale_rate()
    ann = signed_in("ann")
    challenge_answer(ann, id)
    rule_on(signed_in("mo"), id, :retire)
    expect accept_post(ann, reply_with(ann, id, "45p\n")) fails e and e.kind is :forbidden
    expect ann.send(Server.for_you.counts()).to_do == 0
  })
}

test "a ruling on one challenge doesn't settle a later one" {
  play(() => {
    id = stale_rate()
    (ann, mo) = (signed_in("ann"), signed_in("mo"))
    challenge_answer(ann, id)
    late_ruling = Server.moderation.settle(Seen.of(answer_to(mo, id).version), :keep)
    rule_on(signed_in("admin"), id, :keep)
    expect mo.send(late_ruling) fails e and e.message == "That challenge has already been settled."
    challenge_answer(ann, id, "It's 55p now.")
    expect mo.send(late_ruling) fails e and e.code == "changed_elsewhere"
  })
}

// ## Keeping and confirming in one press

// The newest is first.
fn happenings(reader: TestClient, id: Str) -> List<Happening> {
  reader.send(Server.threads.get(id)).history.map(it => copy it.happening)
}

const before_press: List<Happening> = [:challenged("It's 50p now."), :accepted]
const after_press: List<Happening> = [Happening.confirmed(:two_months), :kept] + before_press

test "Keep and confirm ends the challenge and doubles the lifespan, which outlasts a restart" {
  play(() => {
    id = challenged_rate()
    tab = open_question("mo", id)
    tab.click("Keep and confirm")
    expect tab.is_visible("Kept and confirmed. It's now fresh for 2 months.")
    if each(false, true) {
      kill()
      start([])
      tab.reload()
    }

    expect label_on(tab) == ["Fresh", "Best before Jun 9, 2027", "2 mo"]
    expect tab.name_of(css(".time-left")) == "60 of 60 days left"
    expect tab.is_visible("Confirmed by mo on Apr 10, 2027")
    expect tab.texts(css(".history p, .history small")) == [
      "mo confirmed it for 2 months",
      "Apr 10, 2027",
      "mo settled the challenge, and kept bo's answer",
      "Apr 10, 2027",
      "cy challenged it: “It's 50p now.”",
      "Apr 5, 2027",
      "ann accepted bo's reply",
      "Mar 1, 2027",
    ]

    desk = signed_in("mo").send(Server.moderation.desk())
    expect desk.challenges.is_empty() and desk.stale.is_empty()
    expect to_do_for("ann").is_empty() and to_do_for("bo").is_empty()
  })
}

test "an answer that's kept but not confirmed goes back among the stale ones" {
  play(() => {
    id = challenged_rate()
    tab = open_question("mo", id)
    expect tab.texts(css(".challenge button"))
      == ["Keep the answer", "Keep and confirm", "Retire the answer"]
    expect not tab.has_text(css(".challenge"), "You can't confirm it too.")
    tab.click("Keep the answer")
    expect label_on(tab) == ["Stale", "Stale since Mar 31, 2027", "1 mo"]

    mo = signed_in("mo")
    expect mo.send(Server.moderation.desk()).stale.map(it => copy it.question_id) == [id]
    expect happenings(mo, id) == [Happening.kept] + before_press
  })
}

test "Keep and confirm leaves an end date, and tells the moderator that it comes first" {
  play(() => {
    id = fresh_rate()
    set_end_date(signed_in("bo"), id, "2027-05-01")
    challenge_in_april(id)
    tab = open_question("mo", id)
    tab.click("Keep and confirm")
    expect tab.is_visible("Kept and confirmed. It's now fresh until it ends on May 1, 2027.")
    expect label_on(tab) == ["Fresh", "Best before May 1, 2027", "2 mo"]
    expect tab.name_of(css(".time-left")) == "21 of 60 days left"
    expect tab.is_visible("End date: May 1, 2027, set by bo")
  })
}

test "Keep and confirm clears the mark from an answer that its own author accepted" {
  play(() => {
    _ = fresh_rate()
    id = answered(signed_in("ann"), signed_in("ann"), "Mileage rate for vans?", "45p")
    challenge_in_april(id)
    tab = open_question("mo", id)
    expect tab.is_visible("Not checked by a coworker")
    tab.click("Keep and confirm")
    expect label_on(tab)[0] == "Fresh" and not tab.is_visible("Not checked by a coworker")
  })
}

test "Keep and confirm turns eight months into a year" {
  play(() => {
    id = fresh_rate()
    for days in [30, 60, 120] {
      skip_days(days)
      confirm_answer(signed_in("ann"), id)
    }

    skip_days(240)
    challenge_answer(signed_in("cy"), id)
    tab = open_question("mo", id)
    tab.click("Keep and confirm")
    expect tab.is_visible("Kept and confirmed. It's now fresh for 1 year.")
    expect tab.name_of(css(".time-left")) == "365 of 365 days left"
  })
}

test "Keep and confirm is refused from a screen that still shows a withdrawn challenge" {
  play(() => {
    (id, cy) = (challenged_rate(), signed_in("cy"))
    tab = open_question("mo", id)
    withdraw_challenge(cy, id)
    tab.click("Keep and confirm")
    expect tab.has_text(css("body"), "That challenge has already been settled.")
    expect not tab.has_text(css("body"), "Kept and confirmed.")
    expect answer_to(cy, id).status is :stale
    expect happenings(cy, id) == [Happening.withdrew] + before_press
  })
}

test "Keep and confirm is saved once if its reply is lost, and the moderator is still told" {
  play(() => {
    id = challenged_rate()
    tab = open_question("mo", id)
    tab.set_network(:lost_reply(1))
    tab.click("Keep and confirm")
    expect becomes_true(
      10s,
      () => tab.is_visible("Kept and confirmed. It's now fresh for 2 months."),
    )
    expect happenings(signed_in("mo"), id) == after_press
  })
}

test "no member is offered or allowed Keep and confirm, even the asker or the challenger" {
  play(() => {
    (id, name) = (challenged_rate(), each("ann", "cy"))
    expect not open_question(name, id).has_text(css(".challenge"), "confirm")
    member = signed_in(name)
    expect rule_on(member, id, :keep_and_confirm) fails e and e.kind is :forbidden
    expect answer_to(member, id).status is :reopened and happenings(member, id) == before_press
  })
}

test "Keep and confirm doesn't keep an answer that couldn't then be confirmed" {
  play(() => {
    (bos, ann, mo) = (fresh_rate(), signed_in("ann"), signed_in("mo"))
    (own, ending) = (answered(ann, mo), answered(ann, signed_in("bo")))
    set_end_date(ann, ending, "2027-04-01")
    (id, days, reason) = each(
      (bos, 29, "It's already fresh."),
      (own, 30, "You can't confirm your own answer."),
      (ending, 31, "This answer has ended."),
    )
    challenge_answer(ann, id)
    skip_days(days)

    tab = open_question("mo", id)
    expect tab.texts(css(".challenge button")) == ["Keep the answer", "Retire the answer"]
    expect tab.has_text(css(".challenge"), "You can't confirm it too.")

    later = signed_in("mo")
    thread = later.send(Server.threads.get(id))
    expect rule_on(later, id, :keep_and_confirm) fails e and e.message.starts_with(reason)
    expect later.send(Server.threads.get(id)) == thread
    rule_on(later, id, :keep)
  })
}

test "Keep and confirm on a moderator's own challenge is recorded as a keeping" {
  play(() => {
    id = fresh_rate()
    skip_days(30)
    mo = signed_in("mo")
    challenge_answer(mo, id, "It's 50p now.")
    rule_on(mo, id, :keep_and_confirm)
    expect happenings(mo, id) == after_press
  })
}

test "of two moderators who press Keep and confirm at once, just one is saved" {
  play(() => {
    id = challenged_rate()
    moderators = [signed_in("mo"), signed_in("admin")]
    seen = Seen.of(answer_to(moderators[0], id).version)
    press = Server.moderation.settle(seen, :keep_and_confirm)
    statuses = race(moderators.map(moderator => moderator.new_call(press)))
    answer = answer_to(moderators[0], id)
    expect (statuses, answer.checker) is ([200, 403], "mo") | ([403, 200], "Admin")
    expect answer.version.life.lifespan is :two_months
    expect happenings(moderators[0], id) == after_press
  })
}

test "Keep and confirm is saved whole or not at all, and once, through a crash or a failing disk" {
  play(() => {
    (id, mo) = (challenged_rate(), signed_in("mo"))
    press = Server.moderation.settle(Seen.of(answer_to(mo, id).version), :keep_and_confirm)
    same_call = mo.with_header("idempotency-key", "k1")
    reply = simulate(() => same_call.post_call(press))
    kill()
    start([])
    if answer_to(mo, id).status is :reopened {
      expect reply.end is not :status(200) and happenings(mo, id) == before_press
    } else {
      expect answer_to(mo, id).days_left == 60 and happenings(mo, id) == after_press
    }

    same_call.send(press)
    expect mo.send(press) fails e and e.message == "That challenge has already been settled."
    expect answer_to(mo, id).days_left == 60 and happenings(mo, id) == after_press
  })
}

test "a Keep and confirm that's sent again doesn't settle a later challenge" {
  play(() => {
    (id, mo) = (challenged_rate(), signed_in("mo"))
    press = Server.moderation.settle(Seen.of(answer_to(mo, id).version), :keep_and_confirm)
    mo.send(press)
    skip_days(60)
    challenge_answer(signed_in("cy"), id)
    expect signed_in("mo").send(press) fails e and e.code == "changed_elsewhere"
    expect answer_to(signed_in("mo"), id).status is :reopened
  })
}

// test/large_board.py can't move the clock, so none of its answers goes stale.
test "Keep and confirm works year after year on the longest question, replies and challenge" {
  play(() => {
    (id, bo, text) = (fresh_rate(), signed_in("bo"), "🍂".repeat(5_000))
    title = Title.of("🌱".repeat(150)) else panic("it fits")
    reword(signed_in("mo"), id, Wording { title, details: Details.of(text) else panic("it fits") })
    for _ in 0..99 {
      _ = reply_with(bo, id, ReplyText.of(text) else panic("it fits"))
    }

    for earned in [60, 120, 240, 365, 365] {
      skip_days(365)
      mo = signed_in("mo")
      challenge_answer(mo, id, WhatChanged.of("🌿".repeat(1_000)) else panic("it fits"))
      rule_on(mo, id, :keep_and_confirm)
      expect answer_to(mo, id).days_left == earned
    }
  })
}
