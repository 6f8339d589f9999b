// What the scenes share. Each is run by `play`, from main.tests, and starts on March 1, 2027.
//
// `Server.FILE.NAME(…)` makes the call that the page would. A client's `send` sends it and returns
// the result, or fails as it would on the page. `post_call` returns the whole reply.
import calls { Edit, Seen }
import tasks
import test_tabs { BrowserTab, css }
import time
import server/scenarios {
  Call, Checkpoint, Reply, TestClient, anonymous, as_user, becomes_true, checkpoint, day,
  last_as_reply, move_clock,
}
import ../share/joining { anyone_may_join }
import ../share/status { Filter }
import ./account
import ./answers { Asked, Choice }
import ./board { Request }
import ./bookmarks
import ./end_dates
import ./moderation { Ruling }
import ./people
import ./questions { Wording }
import ./replies { Post }
import ./reset
import ./roles { Role }
import ./state { ReplyText, Title, UserName, WhatChanged }
import ./threads { ShownAnswer }

// ## People

pub fn joined(name: Str) -> TestClient {
  if not anyone_may_join { return invited(name).0 }
  since = checkpoint()
  _ = post_join(name, none)
  as_user(name).with_login(post_join(name, mailed_code(name, since)))
}

pub fn post_join(name: Str, code: Text?) -> Reply {
  anonymous().post_call(Server.account.join(name, "{name}@example.com", "a-password", code))
}

// Returns the code in the newest mail to them, which starts with that or with a link that ends in
// it.
pub fn mailed_code(name: Str, since: Checkpoint) -> Text {
  to_them: Text = "MAIL {name.lower_ascii()}@example.com"
  expect becomes_true(20s, () => not since.outgoing_calls(to_them).is_empty())
  line = copy last_as_reply(since.outgoing_calls(to_them)).body.lines()[0]
  Text(line.cut('#').1 else line)
}

// The settings in `play` add an admin, who is `signed_in("admin")`.
pub fn signed_in(name: Str) -> TestClient {
  signing_in = Server.account.sign_in("{name}@example.com", "a-password")
  as_user(name).with_login(anonymous().post_call(signing_in))
}

// Returns someone whom the admin has invited, and their account's id.
pub fn invited(name: Str, role: Role = :member) -> (TestClient, Text) {
  (admin, since) = (signed_in("admin"), checkpoint())
  admin.send(Server.people.invite(name, "{name}@example.com", role))
  anonymous().send(Server.reset.set_password(mailed_code(name, since), "a-password"))
  (signed_in(name), id_of(admin, name))
}

// Returns a second account that goes by this name.
pub fn namesake_of(name: UserName) -> TestClient {
  (admin, since) = (signed_in("admin"), checkpoint())
  admin.send(Server.people.invite(name, "other@example.com", :member))
  anonymous().send(Server.reset.set_password(mailed_code("other", since), "a-password"))
  signed_in("other")
}

pub fn id_of(staff: TestClient, name: Str) -> Text {
  everyone = staff.send(Server.people.list())
  copy (everyone.first_where(it => it.email == "{name}@example.com") else panic("not listed")).id
}

pub fn join_by_form(tab: BrowserTab, name: Str) {
  if not anyone_may_join {
    _ = invited(name)
    return sign_in_by_form(tab, name, "a-password")
  }

  tab.click("Create an account")
  tab.type("Email", "{name}@example.com")
  tab.type("Name", name)
  tab.type("Password", "a-password")
  since = checkpoint()
  tab.click("Join")
  tab.type("Code", mailed_code(name, since))
  tab.click("Join")
}

pub fn sign_in_by_form(tab: BrowserTab, name: Str, password: Str) {
  tab.type("Email", "{name}@example.com")
  tab.type("Password", password)
  tab.click("Sign in")
}

// ## Questions and replies

// Returns the question's id.
pub fn ask_about(asker: TestClient, title: Title) -> Text {
  asker.send(Server.questions.ask(Wording { title }))
}

pub fn reword(user: TestClient, id: Str, wording: Wording) {
  as_read = user.send(Server.threads.get(id)).outline.wording
  _ = user.send(Server.questions.update(id, Edit.of(as_read, wording)))
}

// Posts a reply, and returns it as the question's screen has it.
pub fn reply_with(author: TestClient, question_id: Str, text: ReplyText) -> Post {
  author.send(Server.replies.post(question_id, text))
  thread = author.send(Server.threads.get(question_id))
  copy (thread.replies.last() else panic("it has just been posted")).post
}

pub fn rewrite(user: TestClient, post: Post, text: ReplyText) {
  _ = user.send(Server.replies.update(post.question_id, post.id, Edit.of(post.text, text)))
}

pub fn bookmark(reader: TestClient, id: Str) { reader.send(Server.bookmarks.set(id, true)) }

// ## Answers

pub fn answer_to(reader: TestClient, id: Str) -> ShownAnswer {
  reader.send(Server.threads.get(id)).answer else panic("the question has no answer")
}

pub fn choice_of(user: TestClient, post: Post) -> Choice {
  thread = user.send(Server.threads.get(post.question_id))
  wording = thread.outline.wording
  asked = Asked { title: wording.title, details: wording.details }
  Choice { asked, post, replaces: thread.answer?.version }
}

pub fn accept_post(user: TestClient, post: Post) {
  user.send(Server.answers.accept(Seen.of(choice_of(user, post))))
}

// Has `asker` ask a question and accept `author`'s reply. Returns the question's id.
pub fn answered(
  asker: TestClient,
  author: TestClient,
  title: Title = "Where's the key?",
  text: ReplyText = "Under the mat.",
) -> Text {
  id = ask_about(asker, title)
  accept_post(asker, reply_with(author, id, text))
  id
}

pub fn confirm_answer(reader: TestClient, id: Str) {
  reader.send(Server.answers.confirm(Seen.of(answer_to(reader, id).version)))
}

pub fn challenge_answer(
  reader: TestClient,
  id: Str,
  what_changed: WhatChanged = "It has changed.",
) {
  reader.send(Server.answers.challenge(Seen.of(answer_to(reader, id).version), what_changed))
}

pub fn withdraw_challenge(user: TestClient, id: Str) {
  user.send(Server.answers.withdraw(Seen.of(answer_to(user, id).version)))
}

pub fn rule_on(moderator: TestClient, id: Str, ruling: Ruling) {
  moderator.send(Server.moderation.settle(Seen.of(answer_to(moderator, id).version), ruling))
}

pub fn set_end_date(user: TestClient, id: Str, date: Str, zone: Str = "UTC") {
  user.send(Server.end_dates.set(Seen.of(answer_to(user, id).version), day_of(date), zone))
}

pub fn remove_end_date(user: TestClient, id: Str) {
  user.send(Server.end_dates.remove(Seen.of(answer_to(user, id).version)))
}

// ## Time and races

// A session lasts 30 days, so after a longer skip everyone has to be `signed_in` again.
pub fn skip_days(count: Int) { move_clock(day * count) }

pub fn day_of(text: Str) -> time.Date { time.Date.parse(text) else panic("it's a date") }

// Sends the calls at once, and the simulation varies their order. Returns each one's status.
pub fn race(calls: [Call]) -> List<Int> {
  simulate(only: [], () => tasks.map_index(calls.size, i => calls[i].send().status()))
}

// ## Starting boards
// Each has the one question "Mileage rate?", and returns its id. Ann, Bo and Cy are members, and Mo
// is a moderator.

// Ann has just accepted Bo's "45p". The other boards all start from this one.
pub fn fresh_rate() -> Text {
  _ = (joined("cy"), invited("mo", :moderator))
  answered(joined("ann"), joined("bo"), "Mileage rate?", "45p")
}

// It's March 31, and the answer has just gone stale.
pub fn stale_rate() -> Text {
  id = fresh_rate()
  skip_days(30)
  id
}

// It's April 10, and Cy challenged the stale answer on April 5.
pub fn challenged_rate() -> Text {
  id = fresh_rate()
  challenge_in_april(id)
  id
}

// Goes from March 1 to April 10, and has Cy challenge the answer on April 5.
pub fn challenge_in_april(id: Str) {
  skip_days(35)
  challenge_answer(signed_in("cy"), id, "It's 50p now.")
  skip_days(5)
}

// It's April 1. Cy has just confirmed the answer, whose end date Bo set to April 6.
pub fn ending_rate() -> Text {
  id = fresh_rate()
  set_end_date(signed_in("bo"), id, "2027-04-06")
  skip_days(31)
  confirm_answer(signed_in("cy"), id)
  id
}

// It's April 11, so that date has come.
pub fn ended_rate() -> Text {
  id = ending_rate()
  skip_days(10)
  id
}

// ## Screens and lists

pub fn open_question(name: Str, id: Str) -> BrowserTab {
  signed_in(name).open_tab("/questions/{id}")
}

// The answer's badge, its date and its step on the ladder.
pub fn label_on(tab: BrowserTab) -> List<Text> {
  tab.texts(css(".answer .status-badge, .stamp, .ladder [aria-current]"))
}

pub fn open_editor(tab: BrowserTab) {
  tab.click("Question menu")
  tab.click("Edit question")
}

// The tabs that list a question.
pub fn tabs_with(id: Str) -> List<Filter> {
  admin = signed_in("admin")
  Filter.all.filter(
    filter => admin.send(Server.board.list(Request { filter })).summaries.any(it => it.id == id)
  )
}

// The headings and titles at the top of someone's screen.
pub fn to_do_for(name: Str) -> List<Text> {
  tab = signed_in(name).open_tab("/for-you")
  lines = tab.texts(css(".to-do h2, .to-do h3"))
  tab.close()
  lines
}
