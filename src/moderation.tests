// Challenges, and the moderators' screen.
import test_tabs { css }
import server/scenarios
import ./answers
import ./for_you
import ./helpers {
  accept_post, answer_to, answered, bookmark, challenge_answer, confirm_answer, ended_rate, invited,
  joined, race, reply_with, rule_on, set_end_date, signed_in, skip_days, stale_rate,
}
import ./main { play }
import ./state { Title }
import ./threads

test "a challenge reopens the question, and only a moderator can close it again" with scenarios {
  play(() => {
    id = stale_rate()
    (ann, bo) = (signed_in("ann"), signed_in("bo"))
    challenge_answer(bo, id)
    post = reply_with(bo, id, "50p")
    expect confirm_answer(ann, id) fails e and e.message.contains("a moderator has to settle")
    expect challenge_answer(ann, id) fails e and e.message.contains("already been challenged")
    expect accept_post(ann, post) fails e and e.message.contains("a moderator has to decide")
    expect rule_on(ann, id, each(:keep, :keep_and_confirm, :retire)) fails e
      and e.kind is :forbidden
    expect answer_to(ann, id).status is :reopened
  })
}

test "an answer that's kept is stale again, and hasn't lost the lifespan that it earned"
    with scenarios {
  play(() => {
    id = stale_rate()
    confirm_answer(signed_in("ann"), id)
    skip_days(60)
    ann = signed_in("ann")
    challenge_answer(ann, id)
    rule_on(signed_in("mo"), id, :keep)
    expect answer_to(ann, id).status is :stale
    confirm_answer(ann, id)
    expect answer_to(ann, id).days_left == 120
  })
}

test "a moderator's replacement starts again at one month" with scenarios {
  play(() => {
    id = stale_rate()
    confirm_answer(signed_in("ann"), id)
    skip_days(60)
    ann = signed_in("ann")
    challenge_answer(ann, id)
    accept_post(signed_in("mo"), reply_with(ann, id, "50p"))
    answer = answer_to(ann, id)
    expect answer.status is :fresh and answer.days_left == 30 and answer.text == "50p"
  })
}

test "an asker can't bring back a retired answer, but can accept a new one" with scenarios {
  play(() => {
    id = stale_rate()
    ann = signed_in("ann")
    challenge_answer(ann, id)
    rule_on(signed_in("mo"), id, :retire)
    thread = ann.send(Server.threads.get(id))
    expect thread.answer is none
    expect accept_post(ann, thread.replies[0].post) fails e and e.kind is :forbidden
    accept_post(ann, reply_with(ann, id, "50p"))
  })
}

test "nor can they bring it back as a reply of their own" with scenarios {
  play(() => {
    id = stale_rate()
    ann = signed_in("ann")
    challenge_answer(ann, id)
    rule_on(signed_in("mo"), id, :retire)
    expect accept_post(ann, reply_with(ann, id, "45p\n")) fails e and e.kind is :forbidden
    expect ann.send(Server.for_you.counts()).to_do == 0
  })
}

test "a ruling on one challenge doesn't settle a later one" with scenarios {
  play(() => {
    id = stale_rate()
    (ann, mo) = (signed_in("ann"), signed_in("mo"))
    challenge_answer(ann, id)
    late_ruling = Server.moderation.settle(Seen.of(answer_to(mo, id).version), :keep)
    rule_on(signed_in("admin"), id, :keep)
    expect mo.send(late_ruling) fails e and e.message == "That challenge has already been settled."
    challenge_answer(ann, id, "It's 55p now.")
    expect mo.send(late_ruling) fails e and e.code == "changed_elsewhere"
  })
}

test "of a confirmation and a challenge at once, just one counts" with scenarios {
  play(() => {
    id = stale_rate()
    (ann, mo) = (signed_in("ann"), signed_in("mo"))
    seen = Seen.of(answer_to(ann, id).version)
    statuses = race([
      ann.new_call(Server.answers.confirm(seen)),
      mo.new_call(Server.answers.challenge(seen, "It's 50p now.")),
    ])
    expect (statuses, answer_to(ann, id).status) is ([200, 400], :fresh) | ([403, 200], :reopened)
  })
}

// ## The moderators' screen

// A test can't call `desk` directly, since only a server makes its Staff.
pub fn ended_list(db: State, user: User, now: Moment) -> List<EndedAnswer> {
  order_ended(db, user, now)
}

test "only stale answers are ranked, by bookmarks and then by how long they've been stale"
    with scenarios, test_tabs {
  play(() => {
    (ann, bo) = (joined("ann"), joined("bo"))
    titles: [Title] = ["None", "Later", "Earlier", "Most", "Confirmed", "Challenged"]
    [_, later, earlier, most, confirmed, challenged] =
      titles.map(title => answered(ann, bo, title)) else panic("there are six")
    for id in [later, earlier, most, confirmed, challenged] { bookmark(ann, id) }
    for id in [most, confirmed, challenged] { bookmark(bo, id) }
    skip_days(5)
    accept_post(ann, reply_with(ann, later, "At reception."))
    skip_days(30)
    confirm_answer(signed_in("ann"), confirmed)
    challenge_answer(signed_in("ann"), challenged)

    tab = signed_in("admin").open_tab("/")
    tab.click("Moderation 1")
    expect tab.texts(css(".stats dd")) == ["1", "0", "4", "1"]
    expect tab.texts(css("tbody td")).chunks(5).map(row => row.join(" | ")) == [
      "1 | Most | 2 | Mar 31, 2027 | bo",
      "2 | Earlier | 1 | Mar 31, 2027 | bo",
      "3 | Later | 1 | Apr 5, 2027 | ann",
      "4 | None | 0 | Mar 31, 2027 | bo",
    ]
  })
}

test "the challenge that has waited longest is first" with scenarios, test_tabs {
  play(() => {
    (ann, bo) = (joined("ann"), joined("bo"))
    (key, printer) = (answered(ann, bo), answered(ann, bo, "Which printer?"))
    skip_days(30)
    challenge_answer(signed_in("ann"), printer, "It was sold.")
    challenge_answer(signed_in("bo"), key, "The mat has gone.")
    tab = signed_in("admin").open_tab("/moderation")
    expect tab.texts(css(".open-challenge p")) == ["It was sold.", "The mat has gone."]
    tab.click("Settle Which printer?")
    expect tab.address() == "/questions/{printer}"
  })
}

test "ended answers leave the ranking for a list of their own, with the earliest date first"
    with scenarios, test_tabs {
  play(() => {
    _ = ended_rate()
    (ann, tab) = (signed_in("ann"), signed_in("mo").open_tab("/"))
    tab.click("Moderation 1")
    set_end_date(ann, answered(ann, ann, "Latest"), "2027-05-01")
    set_end_date(ann, answered(ann, ann, "Later"), "2027-04-30")
    skip_days(60)
    tab.close()

    later = signed_in("mo").open_tab("/")
    later.click("Moderation 3")
    expect later.texts(css(".stats dd")) == ["0", "3", "0", "0"]
    expect later.texts(css(".ended-answers tbody td")).chunks(3).map(row => row.join(" | ")) == [
      "Mileage rate? | Apr 6, 2027 | bo",
      "Later | Apr 30, 2027 | ann",
      "Latest | May 1, 2027 | ann",
    ]
  })
}

test "the screen says when there's nothing to do, and is closed to members"
    with scenarios, test_tabs {
  play(() => {
    tab = invited("mo", :moderator).0.open_tab("/moderation")
    expect tab.texts(css(".empty"))
      == ["No challenges are waiting.", "No ended answers are waiting.", "Nothing has gone stale."]

    ann = joined("ann")
    expect not ann.open_tab("/").is_visible("Moderation")
    expect ann.send(Server.moderation.desk()) fails e and e.kind is :forbidden
  })
}
