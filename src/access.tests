import calls { Seen }
import server/access_test { Customer }
import server/scenarios { anonymous }
import server/two_worlds
import ./account { joined, signed_in }
import ./answers { answered }
import ./bookmarks
import ./main { play }
import ./moderation { challenge_answer, gone_stale }
import ./people { invited }
import ./questions { ask_about }
import ./replies { reply_with, rewrite }
import ./threads

// This fails if a user can see or change what's another's, or use what's only for staff. It finds
// each export by itself. The list has those that coworkers are meant to share.
test "each route keeps users apart" with scenarios {
  set_time_limit(5m)
  access_test.run(play_with_a_challenge, set_up_users, [
    :shared("/_calls/account/join"),
    :shared("/_calls/reset/*"),
    :shared("/_calls/board/*"),
    :shared("/_calls/threads/get"),
    :shared("/_calls/replies/post"),
    :shared("/_calls/answers/confirm"),
    :shared("/_calls/answers/challenge"),
    :shared("/_calls/bookmarks/set"),
  ])
}

// The test above lets a `:shared` route send anything. Each of these plays a scene twice, changing
// only a secret, and fails if any route then sends an outsider something different.
test "only moderators can tell what a member's email address is" with scenarios {
  set_time_limit(5m)
  two_worlds.run(play, worlds => {
    (admin, (bo, _)) = (signed_in("admin"), invited("bo"))
    _ = worlds.secretly_either(
      owner: admin,
      outsiders: [bo, anonymous()],
      () => admin.post_call(Server.people.invite("Ann", "ann@example.com", :member)),
      () => admin.post_call(Server.people.invite("Ann", "amy@example.com", :member)),
    )
  })
}

test "not even an admin can tell whose a bookmark is" with scenarios {
  set_time_limit(5m)
  two_worlds.run(play, worlds => {
    (ann, bo, cy) = (joined("ann"), joined("bo"), joined("cy"))
    bookmarking = Server.bookmarks.set(ask_about(cy, "Where's the key?"), true)
    _ = worlds.secretly_either(
      owner: ann,
      outsiders: [cy, signed_in("admin"), anonymous()],
      () => ann.post_call(bookmarking),
      () => bo.post_call(bookmarking),
    )
  })
}

test "a visitor can't tell that anything has been asked" with scenarios {
  set_time_limit(5m)
  two_worlds.run(play, worlds => {
    ann = joined("ann")
    _ = worlds.secretly(owner: ann, outsiders: [anonymous()], () => {
      ann.post_call(Server.bookmarks.set(answered(ann, ann), true))
    })
  })
}

// An answer takes as long to go stale as a session lasts, so this has to come before the set-up.
fn play_with_a_challenge(scene: fn()) {
  play(() => {
    id = gone_stale()
    challenge_answer(signed_in("ann"), id)
    scene()
  })
}

// List what a lower role may use after `except`, so that a route that's added later is refused too.
const only_for_admins = """
  /_calls/people/* except /_calls/people/list /_calls/people/invite /_calls/people/withdraw
  /_calls/people/set_disabled
  """

// This is called for each of two users, on one server. If the test can't make an export work, it
// prints a line to add here, and a release waits for that.
fn set_up_users(name: Str) -> Customer {
  (user, signed_out, admin) = (joined(name), joined("old-{name}"), signed_in("admin"))
  expect signed_out.post("/_calls/sign_out", "").status() == 204
  ((clerk, _), (leaver, leaver_id)) =
    (invited("clerk-{name}", :moderator), invited("left-{name}", :moderator))
  id = answered(user, leaver, "Where is {name}'s key?", "Under {name}'s mat.")
  rewrite(user, reply_with(user, id, "Thanks from {name}."), "Many thanks from {name}.")
  mistake = user.send(Server.threads.get(ask_about(user, "Who is {name}?")))
  user.send(Server.questions.delete(Seen.of(mistake.outline)))
  Customer {
    people: [user],
    staff: [copy admin, copy clerk],  // They may see every user's data.
    staff_only: ["/_calls/moderation/*", "/_calls/people/*"],
    refused: [(signed_out, "/_calls/account/my_name"), (clerk, only_for_admins)],
    leavers: [(leaver, admin.new_call(Server.people.set_disabled(leaver_id, true)))],
  }
}
