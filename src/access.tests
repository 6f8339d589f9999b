import calls { Seen }
import server/access_test { Customer }
import server/scenarios { TestClient, anonymous, checkpoint }
import server/two_worlds
import ./bookmarks
import ./helpers {
  answered, ask_about, bookmark, challenge_answer, confirm_answer, invited, joined, mailed_code,
  remove_end_date, reply_with, rewrite, rule_on, set_end_date, signed_in, skip_days,
  withdraw_challenge,
}
import ./main { play }
import ./moderation
import ./people
import ./questions
import ./threads
import ./for_you
import ./reset

// This fails if a user can see or change what's another's, or use what's only for staff. It finds
// each export by itself. The list has those that coworkers are meant to share.
test "each route keeps users apart" with scenarios {
  set_time_limit(5m)
  access_test.run(play_with_challenges, set_up_users, [
    :shared("/_calls/account/join"),
    :shared("/_calls/reset/*"),
    :shared("/_calls/board/*"),
    :shared("/_calls/threads/get"),
    :shared("/_calls/replies/post"),
    :shared("/_calls/answers/confirm"),
    :shared("/_calls/answers/challenge"),
    :shared("/_calls/bookmarks/set"),
  ])
}

// The test above lets a `:shared` route send anything. Each of these plays a scene twice, changing
// only a secret, and fails if any route then sends an outsider something different.
test "only moderators can tell what a member's email address is" with scenarios {
  set_time_limit(5m)
  two_worlds.run(play, worlds => {
    (admin, (bo, _)) = (signed_in("admin"), invited("bo"))
    _ = worlds.secretly_either(
      owner: admin,
      outsiders: [bo, anonymous()],
      () => admin.post_call(Server.people.invite("Ann", "ann@example.com", :member)),
      () => admin.post_call(Server.people.invite("Ann", "amy@example.com", :member)),
    )
  })
}

test "not even an admin can tell whose a bookmark is" with scenarios {
  set_time_limit(5m)
  two_worlds.run(play, worlds => {
    (ann, bo, cy) = (joined("ann"), joined("bo"), joined("cy"))
    bookmarking = Server.bookmarks.set(ask_about(cy, "Where's the key?"), true)
    outsiders = [cy, signed_in("admin"), anonymous()]
    _ = worlds.secretly_either(
      owner: ann,
      outsiders: outsiders,
      () => ann.post_call(bookmarking),
      () => bo.post_call(bookmarking),
    )
    set_passwords(outsiders)
  })
}

// Here the bookmark lifts an answer in the ranking, and puts it on someone's "For you". In one
// world it's a stranger's, and in the other it's that of Bo, who wrote the answer, or Di, who
// asked.
test "neither the ranking nor For you tells whose a stale answer's bookmark is" with scenarios {
  set_time_limit(10m)
  other_owner = each("bo", "di")
  two_worlds.run(play, worlds => {
    (id, _) = (stale_among_others(), joined("ann"))
    (ann, other) = (signed_in("ann"), signed_in(other_owner))
    outsiders = [signed_in("cy"), signed_in("admin"), anonymous()]
    bookmarking = Server.bookmarks.set(id, true)
    _ = worlds.secretly_either(
      owner: ann,
      outsiders: outsiders,
      () => ann.post_call(bookmarking),
      () => other.post_call(bookmarking),
    )

    ranking = outsiders[1].send(Server.moderation.desk()).stale
    expect ranking.map(it => "{it.title} {it.bookmark_count}") == ["Keys 2", "Lunch 1"]
    to_do = outsiders[0].send(Server.for_you.to_do())
    expect to_do.map(it => (it.need, it.summaries.size))
      == [(:update_answer, 1), (:check_answer, 2)]
    set_passwords(outsiders)
  })
}

// Fills the board with a fresh answer, a challenged one and two stale ones, which Cy has all
// bookmarked. Returns the id of the newer stale one's question.
fn stale_among_others() -> Text {
  (bo, cy, di) = (joined("bo"), joined("cy"), joined("di"))
  (fresh, challenged) = (answered(cy, bo, "Post"), answered(di, cy, "Printer"))
  (lunch, keys) = (answered(cy, bo, "Lunch"), answered(di, bo, "Keys"))
  for id in [fresh, challenged, lunch, keys] { bookmark(cy, id) }
  skip_days(30)
  confirm_answer(signed_in("di"), fresh)
  challenge_answer(signed_in("bo"), challenged)
  keys
}

// two_worlds can't make up a reset code, so this has each outsider use a real one.
fn set_passwords(outsiders: [TestClient]) {
  for number, outsider in outsiders {
    since = checkpoint()
    signed_in("admin").send(Server.people.invite("New", "new{number}@example.com", :member))
    outsider.send(Server.reset.set_password(mailed_code("new{number}", since), "a-password"))
  }
}

test "a visitor can't tell that anything has been asked" with scenarios {
  set_time_limit(5m)
  two_worlds.run(play, worlds => {
    ann = joined("ann")
    _ = worlds.secretly(owner: ann, outsiders: [anonymous()], () => {
      ann.post_call(Server.bookmarks.set(answered(ann, ann), true))
    })

    set_passwords([anonymous()])
  })
}

// An answer takes as long to go stale as a session lasts, so this has to come before the set-up.
fn play_with_challenges(scene: fn()) {
  play(() => {
    (ann, bo) = (joined("ann"), joined("bo"))
    ids = List.filled_by(3, _ => answered(ann, bo))
    skip_days(30)
    for id in ids { challenge_answer(signed_in("ann"), id) }
    scene()
  })
}

// List what a lower role may use after `except`, so that a route that's added later is refused too.
const only_for_admins = """
  /_calls/people/* except /_calls/people/list /_calls/people/invite /_calls/people/withdraw
  /_calls/people/set_disabled
  """

// This is called for each of two users, on one server. If the test can't make an export work, it
// prints a line to add here, and a release waits for that.
fn set_up_users(name: Str) -> Customer {
  (user, signed_out, admin) = (joined(name), joined("old-{name}"), signed_in("admin"))
  expect signed_out.post("/_calls/sign_out", "").status() == 204
  ((clerk, _), (leaver, leaver_id)) =
    (invited("clerk-{name}", :moderator), invited("left-{name}", :moderator))
  id = answered(user, leaver, "Where is {name}'s key?", "Under {name}'s mat.")
  rewrite(user, reply_with(user, id, "Thanks from {name}."), "Many thanks from {name}.")
  challenge_answer(user, id)
  withdraw_challenge(user, id)
  set_end_date(user, id, "2027-06-01")
  remove_end_date(user, id)
  mistake = user.send(Server.threads.get(ask_about(user, "Who is {name}?")))
  user.send(Server.questions.delete(Seen.of(mistake.outline)))
  rule_on(admin, admin.send(Server.moderation.desk()).challenges[0].question_id, :keep)
  Customer {
    people: [user],
    staff: [copy admin, copy clerk],  // They may see every user's data.
    staff_only: ["/_calls/moderation/*", "/_calls/people/*"],
    refused: [(signed_out, "/_calls/account/my_name"), (clerk, only_for_admins)],
    leavers: [(leaver, admin.new_call(Server.people.set_disabled(leaver_id, true)))],
  }
}
