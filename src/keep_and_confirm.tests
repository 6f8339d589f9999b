// A moderator keeps an answer and confirms it in one press. Each scene starts on March 1, 2027.
import calls { Seen }
import tasks
import server/scenarios { TestClient, kill, start }
import ../share/happening { Happening }
import ./account { signed_in }
import ./answers { answer_to, answered, skip_days }
import ./end_dates { set_end_date }
import ./main { play }
import ./moderation { challenge_answer, mileage_rate, rule_on }
import ./threads

with scenarios

// Has Cy challenge the answer on April 5, and goes on to April 10.
fn challenge_in_april(id: Str) {
  skip_days(35)
  challenge_answer(signed_in("cy"), id, "It's 50p now.")
  skip_days(5)
}

fn challenged_rate() -> Text {
  id = mileage_rate()
  challenge_in_april(id)
  id
}

// The newest is first.
fn happenings(reader: TestClient, id: Str) -> List<Happening> {
  reader.send(Server.threads.get(id)).history.map(it => copy it.happening)
}

const before_press: List<Happening> = [:challenged("It's 50p now."), :accepted]
const after_press: List<Happening> = [Happening.confirmed(:two_months), :kept] + before_press

test "a member's request is refused, even the asker's or the challenger's" {
  play(() => {
    (id, member) = (challenged_rate(), signed_in(each("ann", "cy")))
    expect rule_on(member, id, :keep_and_confirm) fails e and e.kind is :forbidden
    expect answer_to(member, id).status is :reopened and happenings(member, id) == before_press
  })
}

test "an answer that couldn't then be confirmed isn't kept either" {
  play(() => {
    (bos, ann, mo) = (mileage_rate(), signed_in("ann"), signed_in("mo"))
    (own, ending) = (answered(ann, mo), answered(ann, signed_in("bo")))
    set_end_date(ann, ending, "2027-04-01")
    (id, days, reason) = each(
      (bos, 29, "It's already fresh."),
      (own, 30, "You can't confirm your own answer."),
      (ending, 31, "This answer has ended."),
    )
    challenge_answer(ann, id)
    skip_days(days)

    later = signed_in("mo")
    thread = later.send(Server.threads.get(id))
    expect rule_on(later, id, :keep_and_confirm) fails e and e.message.starts_with(reason)
    expect later.send(Server.threads.get(id)) == thread
    rule_on(later, id, :keep)
  })
}

test "a moderator who made the challenge is said to have kept the answer" {
  play(() => {
    id = mileage_rate()
    skip_days(30)
    mo = signed_in("mo")
    challenge_answer(mo, id, "It's 50p now.")
    rule_on(mo, id, :keep_and_confirm)
    expect happenings(mo, id) == after_press
  })
}

test "of two moderators' presses at once, just one is saved" {
  play(() => {
    id = challenged_rate()
    moderators = [signed_in("mo"), signed_in("admin")]
    seen = Seen.of(answer_to(moderators[0], id).version)
    press = Server.moderation.settle(seen, :keep_and_confirm)
    statuses =
      simulate(only: [], () => tasks.map_index(2, i => moderators[i].post_call(press).status()))
    answer = answer_to(moderators[0], id)
    expect (statuses, answer.checker) is ([200, 403], "mo") | ([403, 200], "Admin")
    expect answer.version.life.lifespan is :two_months
    expect happenings(moderators[0], id) == after_press
  })
}

test "a press is saved whole or not at all, and once, if the server crashes or its disk fails" {
  play(() => {
    (id, mo) = (challenged_rate(), signed_in("mo"))
    press = Server.moderation.settle(Seen.of(answer_to(mo, id).version), :keep_and_confirm)
    same_call = mo.with_header("idempotency-key", "k1")
    reply = simulate(() => same_call.post_call(press))
    kill()
    start([])
    if answer_to(mo, id).status is :reopened {
      expect reply.end is not :status(200) and happenings(mo, id) == before_press
    } else {
      expect answer_to(mo, id).days_left == 60 and happenings(mo, id) == after_press
    }

    same_call.send(press)
    expect mo.send(press) fails e and e.message == "That challenge has already been settled."
    expect answer_to(mo, id).days_left == 60 and happenings(mo, id) == after_press
  })
}

test "a press that's sent again doesn't settle a later challenge" {
  play(() => {
    (id, mo) = (challenged_rate(), signed_in("mo"))
    press = Server.moderation.settle(Seen.of(answer_to(mo, id).version), :keep_and_confirm)
    mo.send(press)
    skip_days(60)
    challenge_answer(signed_in("cy"), id)
    expect signed_in("mo").send(press) fails e and e.code == "changed_elsewhere"
    expect answer_to(signed_in("mo"), id).status is :reopened
  })
}
