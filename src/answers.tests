// An answer's life, through calls that anyone could make without the page.
import server/scenarios { TestClient, day, kill, move_clock, start }
import ./helpers { accept_post, answer_to, answered, ask_about, choice_of, confirm_answer, invited, joined, race, reply_with, signed_in, skip_days }
import ./main { play }
import ./threads

// ## Accepting

test "an answer is fresh for 30 days, even if the server is down when they end" with scenarios {
  play(() => {
    id = answered(joined("ann"), joined("bo"))
    move_clock(day * 30 - 1m)
    ann = signed_in("ann")
    expect answer_to(ann, id).status is :fresh
    kill()
    move_clock(1m)
    start([])
    expect answer_to(ann, id).status is :stale
  })
}

test "only the asker or a moderator can accept a reply" with scenarios {
  play(() => {
    (ann, bo, (mo, _)) = (joined("ann"), joined("bo"), invited("mo", :moderator))
    id = ask_about(ann, "Where's the key?")
    post = reply_with(bo, id, "Under the mat.")
    expect not bo.send(Server.threads.get(id)).replies[0].may_accept
    expect accept_post(bo, post) fails e and e.kind is :forbidden
    accept_post(mo, post)
    expect answer_to(ann, id).checker == "mo"
  })
}

test "accepting a stale answer again doesn't renew it" with scenarios {
  play(() => {
    id = answered(joined("ann"), signed_in("ann"))
    skip_days(31)
    ann = signed_in("ann")
    own = Post { question_id: id, id: answer_to(ann, id).version.reply_id, text: "Under the mat." }
    expect accept_post(ann, own) fails e and e.message == "That reply is already the answer."

    accept_post(ann, reply_with(ann, id, "Never mind."))
    expect accept_post(ann, own) fails e and e.message.contains("bring back a former answer")
  })
}

test "its author can't renew a stale answer by posting it again" with scenarios {
  play(() => {
    id = answered(joined("ann"), signed_in("ann"))
    skip_days(31)
    ann = signed_in("ann")
    expect accept_post(ann, reply_with(ann, id, "Under the mat.")) fails e and e.kind is :forbidden
    expect not ann.send(Server.threads.get(id)).replies[0].may_accept
    expect answer_to(ann, id).status is :stale
  })
}

test "a screen that's behind can't replace an answer that it hasn't shown" with scenarios {
  play(() => {
    (ann, (mo, _)) = (joined("ann"), invited("mo", :moderator))
    id = ask_about(ann, "Where's the key?")
    first_choice = choice_of(ann, reply_with(ann, id, "Under the mat."))
    accept_post(mo, reply_with(mo, id, "At reception."))
    expect ann.send(Server.answers.accept(Seen.of(first_choice))) fails e
      and e.code == "changed_elsewhere"
    expect answer_to(ann, id).text == "At reception."
  })
}

test "a reply can't be accepted for another question" with scenarios {
  play(() => {
    (ann, bo) = (joined("ann"), joined("bo"))
    post = reply_with(bo, ask_about(ann, "Where's the key?"), "Under the mat.")
    moved = Post { ..post, question_id: ask_about(bo, "Where's my lunch?") }
    expect accept_post(bo, moved) fails e and e.kind is :not_found
  })
}

// ## Confirming

fn lifespan_of(reader: TestClient, id: Str) -> Int {
  answer_to(reader, id).version.life.lifespan.days
}

test "each confirmation doubles a lifespan up to a year, and a replacement starts again"
    with scenarios {
  play(() => {
    id = answered(joined("ann"), joined("bo"))
    for (lasted, earned) in [(30, 60), (60, 120), (120, 240), (240, 365), (365, 365)] {
      skip_days(lasted - 1)
      ann = signed_in("ann")
      expect confirm_answer(ann, id) fails e and e.message.contains("already fresh")
      skip_days(1)
      confirm_answer(ann, id)
      expect lifespan_of(ann, id) == earned
    }

    asker = signed_in("ann")
    accept_post(asker, reply_with(signed_in("bo"), id, "At reception."))
    expect lifespan_of(asker, id) == 30

    // The first answer doesn't get its year back either.
    accept_post(signed_in("admin"), asker.send(Server.threads.get(id)).replies[0].post)
    expect answer_to(asker, id).text == "Under the mat." and lifespan_of(asker, id) == 30
  })
}

test "nobody can confirm their own answer, whatever their role" with scenarios {
  play(() => {
    (bo, _) = invited("bo", each(:member, :moderator, :admin))
    id = answered(joined("ann"), bo)
    skip_days(30)
    expect confirm_answer(signed_in("bo"), id) fails e
      and e.message.starts_with("You can't confirm your own answer.")
    expect answer_to(signed_in("ann"), id).status is :stale
  })
}

test "four people who confirm at once extend an answer only once" with scenarios {
  play(() => {
    id = answered(joined("ann"), joined("bo"))
    names = ["cy", "di", "ed", "flo"]
    for name in names { _ = joined(name) }
    skip_days(400)
    readers = names.map(name => signed_in(name))
    confirming = Server.answers.confirm(Seen.of(answer_to(readers[0], id).version))
    statuses = race(readers.map(reader => reader.new_call(confirming)))
    expect statuses.sorted() == [200, 403, 403, 403]
    expect lifespan_of(readers[0], id) == 60
  })
}

test "a confirmation counts once, even if the server crashes or its disk fails" with scenarios {
  play(() => {
    id = answered(joined("ann"), joined("bo"))
    skip_days(30)
    ann = signed_in("ann")
    confirming = Server.answers.confirm(Seen.of(answer_to(ann, id).version))
    same_call = ann.with_header("idempotency-key", "k1")
    _ = simulate(() => same_call.post_call(confirming))
    same_call.send(confirming)
    expect lifespan_of(ann, id) == 60
  })
}

test "a screen that's behind can't confirm or challenge an answer that it hasn't shown"
    with scenarios {
  play(() => {
    (ann, bo) = (joined("ann"), joined("bo"))
    id = answered(ann, bo)
    seen = Seen.of(answer_to(ann, id).version)
    accept_post(ann, reply_with(bo, id, "At reception."))
    skip_days(30)
    late_call = each(Server.answers.confirm(seen), Server.answers.challenge(seen, "No mat."))
    expect signed_in("ann").send(late_call) fails e and e.code == "changed_elsewhere"
  })
}
