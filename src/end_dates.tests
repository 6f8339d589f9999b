// An answer's end date. Each scene starts on March 1, 2027.
import tasks
import test_tabs { css }
import server/scenarios { TestClient, checkpoint, kill, move_clock, start }
import ./account { signed_in }
import ./answers { accept_post, answer_to, confirm_answer, skip_days }
import ./board { tabs_with }
import ./challenges { withdraw_challenge }
import ./main { play }
import ./moderation { challenge_answer, mileage_rate, rule_on }
import ./replies { reply_with }
import ./threads { open_question }

with scenarios, test_tabs

pub fn day_of(text: Str) -> time.Date { time.Date.parse(text) else panic("it's a date") }

pub fn set_end_date(user: TestClient, id: Str, day: Str, zone: Str = "UTC") {
  user.send(Server.end_dates.set(Seen.of(answer_to(user, id).version), day_of(day), zone))
}

pub fn remove_end_date(user: TestClient, id: Str) {
  user.send(Server.end_dates.remove(Seen.of(answer_to(user, id).version)))
}

fn skip_to(text: Str) {
  moment = time.parse(text) else panic("it's a time")
  move_clock(Duration.from_ms(moment.ms() - checkpoint().at))
}

// Bo set April 6, and Cy confirmed the answer on April 1, which is today.
fn confirmed_near_its_end() -> Text {
  id = mileage_rate()
  set_end_date(signed_in("bo"), id, "2027-04-06")
  skip_days(31)
  confirm_answer(signed_in("cy"), id)
  id
}

// The same, on April 11.
pub fn ended_rate() -> Text {
  id = confirmed_near_its_end()
  skip_days(10)
  id
}

test "an answer ends at the very start of its date, even after a confirmation and a restart" {
  play(() => {
    id = confirmed_near_its_end()
    kill()
    start([])
    cy = signed_in("cy")
    skip_to("2027-04-05T23:59:59Z")
    expect answer_to(cy, id).status is :fresh and answer_to(cy, id).days_left == 1
    move_clock(1s)
    expect answer_to(cy, id).status is :ended
    expect confirm_answer(cy, id) fails e and e.message.starts_with("This answer has ended.")
    expect challenge_answer(cy, id) fails e and e.message.starts_with("This answer has ended.")
    expect tabs_with(id) == [:everything, :open]
  })
}

test "an ended answer's replacement has a month, and no end date" {
  play(() => {
    (id, ann) = (ended_rate(), signed_in("ann"))
    accept_post(ann, reply_with(signed_in("cy"), id, "50p"))
    answer = answer_to(ann, id)
    expect answer.status is :fresh and answer.days_left == 30 and answer.version.end_date is none
  })
}

test "only a moderator changes a date that has come, and the answer then goes by its lifespan" {
  play(() => {
    (id, bo, mo) = (ended_rate(), signed_in("bo"), signed_in("mo"))
    expect remove_end_date(bo, id) fails e and e.kind is :forbidden
    expect set_end_date(bo, id, "2027-07-01") fails e and e.kind is :forbidden
    set_end_date(mo, id, "2027-04-06")
    expect answer_to(bo, id).status is :ended

    if each(true, false) { remove_end_date(mo, id) } else { set_end_date(mo, id, "2027-07-01") }
    expect answer_to(bo, id).days_left == 50
    expect open_question("bo", id).texts(css(".stamp")) == ["Best before May 31, 2027"]
  })
}

test "a date has to begin in the setter's future, and at most 3,650 days away" {
  play(() => {
    (id, bo) = (mileage_rate(), signed_in("bo"))
    for day in ["0000-01-01", "2027-03-01", "2037-02-27", "2037-03-01", "9999-12-31"] {
      for zone in ["UTC", "Asia/Tokyo", "America/New_York"] {
        expect set_end_date(bo, id, day, zone) fails e and e.message.starts_with("Choose a day")
      }
    }

    for zone in ["", "Mars/Olympus"] {
      expect set_end_date(bo, id, "2027-03-11", zone) fails e and e.message.contains("time zone")
    }

    set_end_date(bo, id, "2037-02-26")

    // It's still February there, for an hour.
    set_end_date(bo, id, "2027-03-01", "Pacific/Honolulu")
    expect answer_to(bo, id).days_left == 1
  })
}

test "a date is changed only by whoever set it last or a moderator, from a screen that shows it" {
  play(() => {
    id = mileage_rate()
    (ann, bo, mo) = (signed_in("ann"), signed_in("bo"), signed_in("mo"))
    expect set_end_date(signed_in("cy"), id, "2027-03-11") fails e and e.kind is :forbidden
    set_end_date(bo, id, "2027-03-11")
    expect answer_to(ann, id).days_left == 10
    expect set_end_date(ann, id, "2027-03-21") fails e and e.kind is :forbidden

    late_removal = Server.end_dates.remove(Seen.of(answer_to(ann, id).version))
    set_end_date(mo, id, "2027-03-21")
    expect answer_to(ann, id).days_left == 20
    expect remove_end_date(bo, id) fails e and e.kind is :forbidden

    earlier = ann.send(Server.threads.get(id))
    set_end_date(mo, id, "2027-03-21", each("UTC", "Asia/Tokyo"))
    expect ann.send(Server.threads.get(id)) == earlier and earlier.history.size == 3
    expect signed_in("admin").send(late_removal) fails e and e.code == "changed_elsewhere"
  })
}

test "a challenged answer stays reopened past its date, and ends when the challenge does" {
  play(() => {
    id = mileage_rate()
    (bo, cy, mo) = (signed_in("bo"), signed_in("cy"), signed_in("mo"))
    set_end_date(bo, id, "2027-03-11")
    skip_days(5)
    challenge_answer(cy, id)
    expect set_end_date(bo, id, "2027-03-21") fails e and e.kind is :forbidden

    skip_days(10)
    expect answer_to(cy, id).status is :reopened
    desk = mo.send(Server.moderation.desk())
    expect desk.challenges.size == 1
    if each(true, false) { rule_on(mo, id, :keep) } else { withdraw_challenge(cy, id) }
    answer = answer_to(cy, id)
    expect answer.status is :ended and answer.version.end_date?.day == day_of("2027-03-11")
  })
}

test "a member's withdrawals and date changes on one question stop at 20 together" {
  play(() => {
    id = mileage_rate()
    (bo, cy, mo) = (signed_in("bo"), signed_in("cy"), signed_in("mo"))
    set_end_date(bo, id, "2027-03-11")
    remove_end_date(bo, id)
    for _ in 0..18 {
      challenge_answer(bo, id)
      withdraw_challenge(bo, id)
    }

    reason = "You've used all 20 of your withdrawals and end date changes on this question."
    expect set_end_date(bo, id, "2027-03-21") fails e and e.message == reason
    challenge_answer(bo, id)
    expect withdraw_challenge(bo, id) fails e and e.message == reason
    tab = open_question("bo", id)
    expect tab.is_visible("You can't withdraw this. {reason}")
    expect not tab.is_visible("Withdraw my challenge")

    rule_on(mo, id, :keep)
    set_end_date(mo, id, "2027-03-21")
    challenge_answer(cy, id)
    withdraw_challenge(cy, id)
  })
}

test "of an author and an asker who set a date at once, just one is saved" {
  play(() => {
    (id, ann, bo) = (mileage_rate(), signed_in("ann"), signed_in("bo"))
    seen = Seen.of(answer_to(ann, id).version)
    racing = [
      ann.new_call(Server.end_dates.set(seen, day_of("2027-03-11"), "UTC")),
      bo.new_call(Server.end_dates.set(seen, day_of("2027-03-21"), "UTC")),
    ]
    statuses = simulate(only: [], () => tasks.map_index(2, i => racing[i].send().status()))
    expect (statuses, answer_to(ann, id).days_left) is ([200, 403], 10) | ([403, 200], 20)
  })
}
