// Accepting a reply, and confirming an answer.
import test_tabs { css }
import server/scenarios { TestClient, becomes_true, day, kill, move_clock, start, wait }
import ./helpers {
  accept_post, answer_to, answered, ask_about, choice_of, confirm_answer, invited, joined, label_on,
  open_question, race, reply_with, reword, signed_in, skip_days,
}
import ./main { play }
import ./questions { Wording }
import ./threads

with scenarios, test_tabs

// ## Accepting

test "an answer is fresh for 30 days, even if the server is down when they end" {
  play(() => {
    id = answered(joined("ann"), joined("bo"))
    move_clock(day * 30 - 1m)
    ann = signed_in("ann")
    expect answer_to(ann, id).status is :fresh
    kill()
    move_clock(1m)
    start([])
    expect answer_to(ann, id).status is :stale
  })
}

test "only the asker or a moderator can accept a reply" {
  play(() => {
    (ann, bo, (mo, _)) = (joined("ann"), joined("bo"), invited("mo", :moderator))
    id = ask_about(ann, "Where's the key?")
    post = reply_with(bo, id, "Under the mat.")
    expect not bo.send(Server.threads.get(id)).replies[0].may_accept
    expect accept_post(bo, post) fails e and e.kind is :forbidden
    accept_post(mo, post)
    expect answer_to(ann, id).checker == "mo"
  })
}

test "accepting a stale answer again doesn't renew it" {
  play(() => {
    id = answered(joined("ann"), signed_in("ann"))
    skip_days(31)
    ann = signed_in("ann")
    own = Post { question_id: id, id: answer_to(ann, id).version.reply_id, text: "Under the mat." }
    expect accept_post(ann, own) fails e and e.message == "That reply is already the answer."

    accept_post(ann, reply_with(ann, id, "Never mind."))
    expect accept_post(ann, own) fails e and e.message.contains("bring back a former answer")
  })
}

test "an author can't renew their stale answer by posting it again" {
  play(() => {
    id = answered(joined("ann"), signed_in("ann"))
    skip_days(31)
    ann = signed_in("ann")
    expect accept_post(ann, reply_with(ann, id, "Under the mat.")) fails e and e.kind is :forbidden
    expect not ann.send(Server.threads.get(id)).replies[0].may_accept
    expect answer_to(ann, id).status is :stale
  })
}

test "a screen that's behind can't replace an answer that it hasn't shown" {
  play(() => {
    (ann, (mo, _)) = (joined("ann"), invited("mo", :moderator))
    id = ask_about(ann, "Where's the key?")
    first_choice = choice_of(ann, reply_with(ann, id, "Under the mat."))
    accept_post(mo, reply_with(mo, id, "At reception."))
    expect ann.send(Server.answers.accept(Seen.of(first_choice))) fails e
      and e.code == "changed_elsewhere"
    expect answer_to(ann, id).text == "At reception."
  })
}

test "a reply can't be accepted for another question" {
  play(() => {
    (ann, bo) = (joined("ann"), joined("bo"))
    post = reply_with(bo, ask_about(ann, "Where's the key?"), "Under the mat.")
    moved = Post { ..post, question_id: ask_about(bo, "Where's my lunch?") }
    expect accept_post(bo, moved) fails e and e.kind is :not_found
  })
}

test "an asker replaces an answer, which stays among the replies" {
  play(() => {
    id = answered(joined("ann"), joined("bo"))
    skip_days(10)
    _ = reply_with(joined("cy"), id, "At reception.")
    expect not open_question("cy", id).is_visible("Accept instead: cy's reply")

    tab = open_question("ann", id)
    tab.click("Accept instead: cy's reply")
    tab.click("Replace")
    expect label_on(tab) == ["Fresh", "Best before Apr 10, 2027", "1 mo"]
    expect tab.texts(css(".answer .writing")) == ["At reception."]
    expect tab.texts(css(".reply .badge, .reply .writing")) == ["Former answer", "Under the mat."]
  })
}

test "a reply isn't accepted for a question that was reworded after it was read" {
  play(() => {
    (ann, (mo, _)) = (joined("ann"), invited("mo", :moderator))
    id = ask_about(ann, "Can I expense a taxi?")
    _ = reply_with(joined("bo"), id, "Yes.")
    tab = open_question("admin", id)
    tab.set_network(:late_request(2s))
    tab.click("Accept as the answer: bo's reply")
    reword(mo, id, Wording { title: "Can I expense a holiday?" })
    wait(5s)
    expect ann.send(Server.threads.get(id)).answer is none
  })
}

// ## Confirming

fn lifespan_of(reader: TestClient, id: Str) -> Int {
  answer_to(reader, id).version.life.lifespan.days
}

test "each confirmation doubles a lifespan up to a year, and a replacement starts again" {
  play(() => {
    id = answered(joined("ann"), joined("bo"))
    for (lasted, earned) in [(30, 60), (60, 120), (120, 240), (240, 365), (365, 365)] {
      skip_days(lasted - 1)
      ann = signed_in("ann")
      expect confirm_answer(ann, id) fails e and e.message.contains("already fresh")
      skip_days(1)
      confirm_answer(ann, id)
      expect lifespan_of(ann, id) == earned
    }

    asker = signed_in("ann")
    accept_post(asker, reply_with(signed_in("bo"), id, "At reception."))
    expect lifespan_of(asker, id) == 30

    // The first answer doesn't get its year back either.
    accept_post(signed_in("admin"), asker.send(Server.threads.get(id)).replies[0].post)
    expect answer_to(asker, id).text == "Under the mat." and lifespan_of(asker, id) == 30
  })
}

test "nobody can confirm their own answer, whatever their role" {
  play(() => {
    (bo, _) = invited("bo", each(:member, :moderator, :admin))
    id = answered(joined("ann"), bo)
    skip_days(30)
    expect confirm_answer(signed_in("bo"), id) fails e
      and e.message.starts_with("You can't confirm your own answer.")
    expect answer_to(signed_in("ann"), id).status is :stale
  })
}

test "a stale answer's author is told that someone else has to confirm it" {
  play(() => {
    id = answered(joined("ann"), joined("bo"))
    expect not open_question("ann", id).is_visible("Yes, it's still right")
    skip_days(30)
    tab = open_question("bo", id)
    expect not tab.is_visible("Yes, it's still right")
    expect tab.is_visible("You wrote it, so a coworker has to confirm it.")
  })
}

test "of two readers who both confirm, the second is told that it's already fresh" {
  play(() => {
    (id, _) = (answered(joined("ann"), joined("bo")), joined("cy"))
    skip_days(40)
    (ann, cy) = (open_question("ann", id), open_question("cy", id))

    // Cy clicks first, on a slow connection, and Ann's request overtakes theirs.
    cy.set_network(:late_request(2s))
    cy.click("Yes, it's still right")
    ann.click("Yes, it's still right")
    expect ann.is_visible("Thanks! It's now fresh for 2 months.")
    expect becomes_true(5s, () => cy.has_text(css("body"), "Someone may have just confirmed it."))
    for tab in [ann, cy] {
      expect label_on(tab) == ["Fresh", "Best before Jun 9, 2027", "2 mo"]
      expect tab.texts(css(".ladder .reached")) == ["1 mo", "2 mo"]
      expect tab.is_visible("Confirmed by ann on Apr 10, 2027")
    }
  })
}

test "four people who confirm at once extend an answer only once" {
  play(() => {
    id = answered(joined("ann"), joined("bo"))
    names = ["cy", "di", "ed", "flo"]
    for name in names { _ = joined(name) }
    skip_days(400)
    readers = names.map(name => signed_in(name))
    confirming = Server.answers.confirm(Seen.of(answer_to(readers[0], id).version))
    statuses = race(readers.map(reader => reader.new_call(confirming)))
    expect statuses.sorted() == [200, 403, 403, 403]
    expect lifespan_of(readers[0], id) == 60
  })
}

test "a confirmation counts once, even if the server crashes or its disk fails" {
  play(() => {
    id = answered(joined("ann"), joined("bo"))
    skip_days(30)
    ann = signed_in("ann")
    confirming = Server.answers.confirm(Seen.of(answer_to(ann, id).version))
    same_call = ann.with_header("idempotency-key", "k1")
    _ = simulate(() => same_call.post_call(confirming))
    same_call.send(confirming)
    expect lifespan_of(ann, id) == 60
  })
}

test "a screen that's behind can't confirm or challenge an answer that it hasn't shown" {
  play(() => {
    (ann, bo) = (joined("ann"), joined("bo"))
    id = answered(ann, bo)
    seen = Seen.of(answer_to(ann, id).version)
    accept_post(ann, reply_with(bo, id, "At reception."))
    skip_days(30)
    late_call = each(Server.answers.confirm(seen), Server.answers.challenge(seen, "No mat."))
    expect signed_in("ann").send(late_call) fails e and e.code == "changed_elsewhere"
  })
}
