// An answer's end date.
import test_tabs { BrowserTab, css, open_blank_tab }
import server/scenarios { checkpoint, kill, move_clock, start, wait }
import ./helpers {
  accept_post, answer_to, challenge_answer, confirm_answer, day_of, ended_rate, ending_rate,
  fresh_rate, id_of, label_on, open_question, race, remove_end_date, reply_with, rule_on,
  set_end_date, signed_in, skip_days, tabs_with, withdraw_challenge,
}
import ./main { play }
import ./people
import ./moderation
import ./threads

with scenarios, test_tabs

fn skip_to(text: Str) {
  moment = time.parse(text) else panic("it's a time")
  move_clock(Duration.from_ms(moment.ms() - checkpoint().at))
}

test "an answer ends at the very start of its date, even after a confirmation and a restart" {
  play(() => {
    id = ending_rate()
    kill()
    start([])
    cy = signed_in("cy")
    skip_to("2027-04-05T23:59:59Z")
    expect answer_to(cy, id).status is :fresh and answer_to(cy, id).days_left == 1
    move_clock(1s)
    expect answer_to(cy, id).status is :ended
    expect confirm_answer(cy, id) fails e and e.message.starts_with("This answer has ended.")
    expect challenge_answer(cy, id) fails e and e.message.starts_with("This answer has ended.")
    expect tabs_with(id) == [:everything, :open]
  })
}

test "an ended answer's replacement has a month, and no end date" {
  play(() => {
    (id, ann) = (ended_rate(), signed_in("ann"))
    accept_post(ann, reply_with(signed_in("cy"), id, "50p"))
    answer = answer_to(ann, id)
    expect answer.status is :fresh and answer.days_left == 30 and answer.version.end_date is none
  })
}

test "only a moderator changes a date that has come, and the answer then goes by its lifespan" {
  play(() => {
    (id, bo, mo) = (ended_rate(), signed_in("bo"), signed_in("mo"))
    expect remove_end_date(bo, id) fails e and e.kind is :forbidden
    expect set_end_date(bo, id, "2027-07-01") fails e and e.kind is :forbidden
    set_end_date(mo, id, "2027-04-06")
    expect answer_to(bo, id).status is :ended

    if each(true, false) { remove_end_date(mo, id) } else { set_end_date(mo, id, "2027-07-01") }
    expect answer_to(bo, id).days_left == 50
    expect open_question("bo", id).texts(css(".stamp")) == ["Best before May 31, 2027"]
  })
}

test "an end date has to begin in the setter's future, and at most 3,650 days away" {
  play(() => {
    (id, bo) = (fresh_rate(), signed_in("bo"))
    for day in ["0000-01-01", "2027-03-01", "2037-02-27", "2037-03-01", "9999-12-31"] {
      for zone in ["UTC", "Asia/Tokyo", "America/New_York"] {
        expect set_end_date(bo, id, day, zone) fails e and e.message.starts_with("Choose a day")
      }
    }

    for zone in ["", "Mars/Olympus"] {
      expect set_end_date(bo, id, "2027-03-11", zone) fails e and e.message.contains("time zone")
    }

    set_end_date(bo, id, "2037-02-26")

    // It's still February there, for an hour.
    set_end_date(bo, id, "2027-03-01", "Pacific/Honolulu")
    expect answer_to(bo, id).days_left == 1
  })
}

test "only its last setter or a moderator changes an end date, from a screen that shows it" {
  play(() => {
    id = fresh_rate()
    (ann, bo, mo) = (signed_in("ann"), signed_in("bo"), signed_in("mo"))
    expect set_end_date(signed_in("cy"), id, "2027-03-11") fails e and e.kind is :forbidden
    set_end_date(bo, id, "2027-03-11")
    expect answer_to(ann, id).days_left == 10
    expect set_end_date(ann, id, "2027-03-21") fails e and e.kind is :forbidden

    late_removal = Server.end_dates.remove(Seen.of(answer_to(ann, id).version))
    set_end_date(mo, id, "2027-03-21")
    expect answer_to(ann, id).days_left == 20
    expect remove_end_date(bo, id) fails e and e.kind is :forbidden

    earlier = ann.send(Server.threads.get(id))
    set_end_date(mo, id, "2027-03-21", each("UTC", "Asia/Tokyo"))
    expect ann.send(Server.threads.get(id)) == earlier and earlier.history.size == 3
    expect signed_in("admin").send(late_removal) fails e and e.code == "changed_elsewhere"
  })
}

test "a challenged answer stays reopened past its date, and ends when the challenge does" {
  play(() => {
    id = fresh_rate()
    (bo, cy, mo) = (signed_in("bo"), signed_in("cy"), signed_in("mo"))
    set_end_date(bo, id, "2027-03-11")
    skip_days(5)
    challenge_answer(cy, id)
    expect set_end_date(bo, id, "2027-03-21") fails e and e.kind is :forbidden

    skip_days(10)
    expect answer_to(cy, id).status is :reopened
    desk = mo.send(Server.moderation.desk())
    expect desk.challenges.size == 1 and desk.ended.is_empty()
    if each(true, false) { rule_on(mo, id, :keep) } else { withdraw_challenge(cy, id) }
    answer = answer_to(cy, id)
    expect answer.status is :ended and answer.version.end_date?.day == day_of("2027-03-11")
  })
}

test "a member's withdrawals and date changes on one question stop at 20 together" {
  play(() => {
    id = fresh_rate()
    (bo, cy, mo) = (signed_in("bo"), signed_in("cy"), signed_in("mo"))
    set_end_date(bo, id, "2027-03-11")
    remove_end_date(bo, id)
    for _ in 0..18 {
      challenge_answer(bo, id)
      withdraw_challenge(bo, id)
    }

    reason = "You've used all 20 of your withdrawals and end date changes on this question."
    expect set_end_date(bo, id, "2027-03-21") fails e and e.message == reason
    expect open_question("bo", id).texts(css(".end-date")) == [reason]
    challenge_answer(bo, id)
    expect withdraw_challenge(bo, id) fails e and e.message == reason
    tab = open_question("bo", id)
    expect tab.is_visible("You can't withdraw this. {reason}")
    expect not tab.is_visible("Withdraw my challenge")

    rule_on(mo, id, :keep)
    set_end_date(mo, id, "2027-03-21")
    challenge_answer(cy, id)
    withdraw_challenge(cy, id)
  })
}

test "a member's 20 changes include those made as a moderator, to an earlier answer" {
  play(() => {
    (id, mo, admin) = (fresh_rate(), signed_in("mo"), signed_in("admin"))
    for _ in 0..10 {
      set_end_date(mo, id, "2027-03-11")
      remove_end_date(mo, id)
    }

    accept_post(signed_in("ann"), reply_with(mo, id, "50p"))
    admin.send(Server.people.set_role(id_of(admin, "mo"), :member))
    expect open_question("mo", id).texts(css(".end-date"))
      == ["You've used all 20 of your withdrawals and end date changes on this question."]
    expect open_question("ann", id).texts(css(".end-date button")) == ["Set an end date"]
  })
}

test "of an author and an asker who set a date at once, just one is saved" {
  play(() => {
    (id, ann, bo) = (fresh_rate(), signed_in("ann"), signed_in("bo"))
    seen = Seen.of(answer_to(ann, id).version)
    statuses = race([
      ann.new_call(Server.end_dates.set(seen, day_of("2027-03-11"), "UTC")),
      bo.new_call(Server.end_dates.set(seen, day_of("2027-03-21"), "UTC")),
    ])
    expect (statuses, answer_to(ann, id).days_left) is ([200, 403], 10) | ([403, 200], 20)
  })
}

// ## On the screen

// The simulated browser has one time zone for all of a test's tabs.
fn open_in_zone(name: Str, id: Str, zone: Str) -> BrowserTab {
  signed_in(name).open_tab("/", browser: name).close()
  tab = open_blank_tab(browser: name)
  tab.set_time_zone(zone)
  tab.visit("/questions/{id}")
  tab
}

fn enter_date(tab: BrowserTab, button: Str, day: Str) {
  tab.click(button)
  tab.type("End date", day)
  tab.click("Save")
}

// What a question's screen stamps on it, which the list of questions has to agree with.
fn stamp_for(name: Str, id: Str, zone: Str = "UTC") -> List<Text> {
  tab = open_in_zone(name, id, zone)
  label = label_on(tab)
  tab.visit("/")
  expect tab.texts(css(".freshness .badge, .freshness small")) == label[..2]
  tab.close()
  label
}

test "the best-before date goes by the end date or the lifespan, whichever ends first" {
  play(() => {
    id = fresh_rate()
    bo = open_question("bo", id)
    enter_date(bo, "Set an end date", "2027-04-06")
    expect stamp_for("cy", id) == ["Fresh", "Best before Mar 31, 2027", "1 mo"]
    expect bo.is_visible("30 of 30 days left. A confirmation after that earns it 2 months.")

    skip_days(31)
    expect stamp_for("cy", id) == ["Stale", "Stale since Mar 31, 2027", "1 mo"]
    cy = open_question("cy", id)
    expect cy.has_text(css(".callout"), "it will be fresh until it ends on Apr 6, 2027.")
    cy.click("Yes, it's still right")
    expect cy.is_visible("Thanks! It's now fresh until it ends on Apr 6, 2027.")
    expect stamp_for("cy", id) == ["Fresh", "Best before Apr 6, 2027", "2 mo"]
    expect cy.is_visible("5 of 60 days left. After that it ends, and can't be confirmed.")
    expect cy.texts(css(".end-date")) == ["End date: Apr 6, 2027, set by bo"]

    skip_days(5)
    expect stamp_for("cy", id) == ["Ended", "Ended Apr 6, 2027", "2 mo"]
    cy.reload()
    expect cy.texts(css(".answer .writing, .answer button")) == ["45p"]
  })
}

test "an asker sets, moves and removes a date, and the history tells of each" {
  play(() => {
    id = fresh_rate()
    expect not open_question("cy", id).is_visible("Set an end date")
    tab = open_question("ann", id)
    enter_date(tab, "Set an end date", "2027-03-01")
    expect tab.is_visible("Choose a day after today, and at most 3,650 days away.")
    tab.type("End date", "2027-03-11")
    tab.click("Save")
    expect not open_question("bo", id).is_visible("Change the end date")
    enter_date(tab, "Change the end date", "2027-03-21")
    tab.click("Change the end date")
    expect tab.value("End date") == "2027-03-21"
    tab.click("Remove the date")
    expect tab.is_visible("Set an end date")
    remove_end_date(signed_in("ann"), id)
    tab.reload()
    expect tab.texts(css(".history p")) == [
      "ann removed the end date",
      "ann moved the end date to Mar 21, 2027",
      "ann set the end date to Mar 11, 2027",
      "ann accepted bo's reply",
    ]
  })
}

test "an end date comes at midnight in its setter's time zone" {
  play(() => {
    id = fresh_rate()
    bo = open_in_zone("bo", id, "America/New_York")
    enter_date(bo, "Set an end date", "2027-04-06")
    expect bo.is_visible("End date: Apr 6, 2027, set by bo")
    bo.close()

    skip_days(35)
    (cy, mo) = (open_in_zone("cy", id, "America/New_York"), signed_in("mo"))
    skip_to("2027-04-06T03:59:59Z")
    expect answer_to(mo, id).status is :stale and mo.send(Server.moderation.desk()).stale.size == 1
    move_clock(1s)
    expect answer_to(mo, id).status is :ended and mo.send(Server.moderation.desk()).stale.size == 0
    expect label_on(cy)[0] == "Stale"
    cy.click("Yes, it's still right")
    expect cy.has_text(css("body"), "This answer has ended. Post a reply instead.")
  })
}

test "an end date reads the same in every time zone" {
  play(() => {
    id = fresh_rate()
    set_end_date(signed_in("bo"), id, "2027-03-11", "America/New_York")
    expect stamp_for("cy", id, "America/Los_Angeles")[1] == "Best before Mar 11, 2027"
    skip_days(10)
    expect stamp_for("cy", id, "America/Los_Angeles")[1] == "Ended Mar 11, 2027"
  })
}

test "only a moderator retires an ended answer, which leaves it a former answer" {
  play(() => {
    id = ended_rate()
    expect not open_question("ann", id).is_visible("Retire the answer")
    expect rule_on(signed_in("ann"), id, :retire) fails e and e.kind is :forbidden
    expect rule_on(signed_in("mo"), id, :keep) fails e and e.kind is :forbidden

    mo = signed_in("mo").open_tab("/moderation")
    mo.click("Mileage rate?")
    mo.click("Retire the answer")
    mo.click("Retire")
    expect mo.is_visible("No answer yet")
    expect mo.texts(css(".reply .badge, .reply .writing")) == ["Former answer", "45p"]
    expect mo.texts(css(".history p"))[0] == "mo retired bo's answer, which had ended"
  })
}

test "a form that was opened before someone else moved the date doesn't undo that" {
  play(() => {
    id = fresh_rate()
    set_end_date(signed_in("bo"), id, "2027-03-11")
    (admin, mo) = (open_question("admin", id), signed_in("mo"))
    admin.click("Change the end date")
    admin.type("End date", "2027-03-12")
    set_end_date(mo, id, "2027-03-21")
    wait(3s)
    admin.click(each("Save", "Remove the date"))
    expect admin.has_text(css("body"), "has changed since you opened it")
    expect answer_to(mo, id).days_left == 20
  })
}

test "a moderator who was about to retire an answer doesn't, if its challenge is withdrawn" {
  play(() => {
    (id, cy) = (fresh_rate(), signed_in("cy"))
    set_end_date(signed_in("bo"), id, "2027-03-11")
    challenge_answer(cy, id)
    skip_days(15)
    mo = open_question("mo", id)
    mo.click("Retire the answer")
    withdraw_challenge(cy, id)
    wait(3s)
    expect mo.is_visible("This page changed before you could answer “Retire this answer?”")
    expect answer_to(cy, id).status is :ended
  })
}

test "an end date is set and recorded once, even if the server crashes or its disk fails" {
  play(() => {
    (id, bo) = (fresh_rate(), signed_in("bo"))
    setting = Server.end_dates.set(Seen.of(answer_to(bo, id).version), day_of("2027-03-11"), "UTC")
    same_call = bo.with_header("idempotency-key", "k1")
    _ = simulate(() => same_call.post_call(setting))
    same_call.send(setting)
    expect answer_to(bo, id).days_left == 10 and bo.send(Server.threads.get(id)).history.size == 2
  })
}
