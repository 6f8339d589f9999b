// Tries each decision about a question after each change that its maker hasn't seen. It has to be
// refused if the change bears on it, and to work otherwise.
import calls { Seen }
import server/scenarios { TestClient }
import ./answers { Choice }
import ./end_dates
import ./helpers {
  accept_post, bookmark, challenge_answer, day_of, reply_with, reword, rewrite, set_end_date,
  signed_in, stale_rate,
}
import ./main { play }
import ./moderation
import ./questions { Wording }
import ./replies
import ./threads { Thread }

type Decision =
  | accept
  | confirm
  | challenge
  | withdraw
  | settle
  | keep_and_confirm
  | set_date
  | remove_date
  | delete_question

// The decision to accept is about the first of two replies, and these are done to the second.
type Change =
  | bookmarked
  | new_title
  | new_details
  | new_topics
  | new_end_date
  | reply_added
  | reply_edited
  | reply_swapped
  | reply_accepted

table bears_on(change: Change, decision: Decision) -> Bool {
  :bookmarked | _                => false
  :new_title or :new_details or :new_end_date or :reply_accepted | _ => true
  _           | :delete_question => true
  _           | _                => false
}

fn make(change: Change, thread: Thread) {
  (ann, admin) = (signed_in("ann"), signed_in("admin"))
  (id, wording, post) = (thread.outline.id, thread.outline.wording, thread.replies[1].post)
  match change {
    :bookmarked => bookmark(ann, id)
    :new_title => reword(admin, id, Wording { ..wording, title: "Hotel rate?" })
    :new_details => reword(admin, id, Wording { ..wording, details: "For bicycles." })
    :new_topics => reword(admin, id, Wording { ..wording, topics: ["travel"] })
    :new_end_date => set_end_date(admin, id, "2027-06-01")
    :reply_added => _ = reply_with(ann, id, "60p")
    :reply_edited => rewrite(ann, post, "60p")
    :reply_swapped => {
      ann.send(Server.replies.delete(Seen.of(post)))
      _ = reply_with(admin, id, post.text)
    }
    :reply_accepted => accept_post(admin, post)
  }
}

fn decide(moderator: TestClient, decision: Decision, thread: Thread) {
  version = thread.answer?.version else panic("it has an answer")
  choice = Choice { asked: version.asked, post: thread.replies[0].post, replaces: version }
  match decision {
    :accept => moderator.send(Server.answers.accept(Seen.of(choice)))
    :confirm => moderator.send(Server.answers.confirm(Seen.of(version)))
    :challenge => moderator.send(Server.answers.challenge(Seen.of(version), "It's 50p now."))
    :withdraw => moderator.send(Server.answers.withdraw(Seen.of(version)))
    :settle => moderator.send(Server.moderation.settle(Seen.of(version), :keep))
    :keep_and_confirm =>
      moderator.send(Server.moderation.settle(Seen.of(version), :keep_and_confirm))
    :set_date => moderator.send(Server.end_dates.set(Seen.of(version), day_of("2027-07-01"), "UTC"))
    :remove_date => moderator.send(Server.end_dates.remove(Seen.of(version)))
    :delete_question => moderator.send(Server.questions.delete(Seen.of(thread.outline)))
  }
}

test "a late decision is refused just when what it rests on has changed" with scenarios {
  set_time_limit(2m)
  decision = Decision.all[each(0..Decision.all.size)]
  change = Change.all[each(0..Change.all.size)]
  play(() => {
    id = stale_rate()
    (ann, mo) = (signed_in("ann"), signed_in("mo"))
    _ = (reply_with(ann, id, "50p"), reply_with(ann, id, "55p"))
    if decision is :settle | :keep_and_confirm { challenge_answer(ann, id) }
    if decision is :withdraw { challenge_answer(mo, id) }
    if decision is :remove_date { set_end_date(ann, id, "2027-05-01") }

    as_read = mo.send(Server.threads.get(id))
    make(change, as_read)
    if bears_on(change, decision) {
      expect decide(mo, decision, as_read) fails e
        and (e.code == "changed_elsewhere" or (change is :reply_accepted and e.kind is :forbidden))
    } else {
      expect decide(mo, decision, as_read) succeeds
    }
  })
}
