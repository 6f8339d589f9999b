// Plays generated steps on the real server and on a plain model of NOTES.md, and compares what each
// person is then sent. It reaches what the proofs leave out: sign-in, restarts, and which questions
// each list has. Don't let the model call the server's helpers.
import calls { CallError }
import server/scenarios { TestClient, kill, start }
import ../share/status { Status }
import ./board { Request }
import ./bookmarks
import ./for_you { Need }
import ./helpers {
  accept_post, answered, bookmark, challenge_answer, confirm_answer, day_of, joined,
  remove_end_date, reply_with, rule_on, set_end_date, signed_in, skip_days, withdraw_challenge,
}
import ./main { play }
import ./moderation { Ruling }
import ./state { ReplyText }
import ./summaries { Summary }

type Person = ann | bo | admin

table Subject | asker: Person | first_author: Person {
  keys        | :ann          | :bo
  lunch       | :ann          | :bo
  printer     | :bo           | :admin
}

table Pause      | days: Int {
  a_day          | 1
  almost_a_month | 29
  two_months     | 60
}

// A copy has the words of its question's first answer, and any other reply has words of its own.
type Deed =
  | reply
  | accept(author: Person, is_copy: Bool)
  | confirm
  | challenge
  | withdraw
  | settle(Ruling)
  | end_after(Pause)
  | remove_date
  | bookmark(Bool)

type Step = act(Person, Subject, Deed) | pause(Pause) | crash

// ## The model

data ModelEnd { day: Int, setter: Person }

// `checked` is the day of the last check and then the step, which settles a tie within a day.
data ModelAnswer {
  author: Person,
  checked: (Int, Int),
  days: Int = 30,
  challenger: Person? = none,
  is_marked: Bool = false,
  end: ModelEnd? = none,
}

data ModelQuestion {
  id: Text,
  asker: Person,
  answer: ModelAnswer?,
  has_spare_reply: Bool = false,
  readers: List<Person> = [],
  amenders: List<Person> = [],  // Once for each withdrawal or change of date.
}

fn ModelQuestion.status(self, today: Int) -> Status {
  answer = @answer else return :open
  if answer.challenger is not none { return :reopened }
  if answer.end is some(end) and end.day <= today { return :ended }
  if today < answer.checked.0 + answer.days { :fresh } else { :stale }
}

fn ModelQuestion.allows(self, person: Person, deed: Deed, today: Int) -> Bool {
  status = @status(today)
  is_at_limit = person is not :admin and @amenders.count(it => it == person) == 20
  if is_at_limit and @is_amended_by(deed, today) { return false }
  match deed {
    :reply | :bookmark(_) => true
    :accept(author, true) if author == person => false
    :accept(_, _) => person is :admin or (person == @asker and status is not :reopened)
    :confirm => status is :stale and @answer?.author != person
    :challenge => status is :fresh | :stale
    :withdraw => @answer?.challenger == person
    :settle(:keep) => status is :reopened and person is :admin
    :settle(:keep_and_confirm) => {
      kept = ModelQuestion {
        ..self,
        answer: @answer.map(it => ModelAnswer { ..it, challenger: none }),
      }

      @allows(person, :settle(:keep), today) and kept.allows(person, :confirm, today)
    }
    :settle(:retire) => status is :reopened | :ended and person is :admin
    :end_after(_) | :remove_date => person is :admin
      or (status is :fresh | :stale and match @answer?.end {
        some(end) => end.setter == person
        none => @asker == person or @answer?.author == person
      })
  }
}

fn ModelQuestion.is_amended_by(self, deed: Deed, today: Int) -> Bool {
  match deed {
    :withdraw => true
    :end_after(pause) => @answer?.end?.day != today + pause.days
    :remove_date => @answer?.end is not none
    else => false
  }
}

fn ModelAnswer.days_left(self, today: Int) -> Int {
  runs_out = @checked.0 + @days
  max(0, min(runs_out, @end?.day else runs_out) - today)
}

fn ModelQuestion.apply(edit self, person: Person, deed: Deed, now: (Int, Int)) {
  is_amended = @is_amended_by(deed, now.0)
  if is_amended { @amenders.push(person) }
  match deed {
    :reply => @has_spare_reply = true
    :accept(author, _) => @answer = ModelAnswer {
      author,
      checked: now,
      is_marked: author == person,
    }
    :confirm => @answer = @answer.map(it => ModelAnswer {
      ..it,
      checked: now,
      days: min(2 * it.days, 365),
      is_marked: false,
    })
    :challenge => @answer = @answer.map(it => ModelAnswer { ..it, challenger: person })
    :withdraw | :settle(:keep) =>
      @answer = @answer.map(it => ModelAnswer { ..it, challenger: none })
    :settle(:keep_and_confirm) => {
      @apply(person, :settle(:keep), now)
      @apply(person, :confirm, now)
    }
    :settle(:retire) => @answer = none
    :end_after(pause) => if is_amended {
      end = ModelEnd { day: now.0 + pause.days, setter: person }
      @answer = @answer.map(it => ModelAnswer { ..it, end })
    }
    :remove_date => @answer = @answer.map(it => ModelAnswer { ..it, end: none })
    :bookmark(is_added) => {
      @readers.retain(reader => reader != person)
      if is_added { @readers.push(person) }
    }
  }
}

fn ModelQuestion.needs(self, person: Person, need: Need, today: Int) -> Bool {
  match need {
    :update_answer => @status(today) is :reopened and @answer?.author == person
    :replace_answer => @status(today) is :ended and (@asker == person or @answer?.author == person)
    :choose_reply => @answer is none and @asker == person and @has_spare_reply
    :check_answer => @allows(person, :confirm, today) and (@asker == person or @readers.has(person))
  }
}

// ## The server

fn attempt(clients: [TestClient], person: Person, id: Str, deed: Deed, now: (Int, Int)) {
  (client, (today, number)) = (clients[Int(person)], now)
  match deed {
    :reply => _ = reply_with(client, id, "Try this.")
    :accept(author, is_copy) => {
      words: Text = if is_copy { "Under the mat." } else { "In room {number}." }
      text = ReplyText.of(words) else panic("it's short")
      accept_post(client, reply_with(clients[Int(author)], id, text))
    }
    :confirm => confirm_answer(client, id)
    :challenge => challenge_answer(client, id)
    :withdraw => withdraw_challenge(client, id)
    :settle(ruling) => rule_on(client, id, ruling)
    :end_after(pause) => {
      day = day_of("2027-03-01").plus_days(today + pause.days) else panic("it's near")
      set_end_date(client, id, "{day}")
    }
    :remove_date => remove_end_date(client, id)
    :bookmark(is_added) => client.send(Server.bookmarks.set(id, is_added))
  }
}

fn ids_in(summaries: [Summary]) -> List<Text> { summaries.map(it => copy it.id) }

fn ids_of(questions: [ModelQuestion]) -> List<Text> { questions.map(it => copy it.id) }

fn compare_list(client: TestClient, person: Person, newest: [ModelQuestion], today: Int) {
  listed = client.send(Server.board.list(Request {})).summaries
  expect listed.map(it => (copy it.id, it.status, it.bookmark_count, it.is_bookmarked))
    == newest.map(
      it => (copy it.id, it.status(today), Int(it.readers.size), it.readers.has(person))
    )
  expect listed.map(it => it.answer?.is_unchecked) == newest.map(it => it.answer?.is_marked)
  expect listed.map(it => it.answer?.days_left) == newest.map(it => it.answer?.days_left(today))
  expect ids_in(client.send(Server.board.list(Request { filter: :stale })).summaries)
    == ids_of(newest.filter(it => it.status(today) is :stale))
}

fn compare_for_you(client: TestClient, person: Person, newest: [ModelQuestion], today: Int) {
  to_do = client.send(Server.for_you.to_do())
  for need in Need.all {
    var needing = newest.filter(it => it.needs(person, need, today))
    if need is :replace_answer { needing.sort_by(it => it.answer?.author != person) }
    if need is :check_answer { needing.sort_by(it => not it.readers.has(person)) }
    expect to_do.filter(it => it.need == need).flat_map(it => ids_in(it.summaries))
      == ids_of(needing)
  }

  expect client.send(Server.for_you.counts()).to_do == to_do.sum(it => it.summaries.size)
  expect ids_in(client.send(Server.for_you.shelf(:bookmarked)))
    == ids_of(newest.filter(it => it.readers.has(person)))
  expect ids_in(client.send(Server.for_you.shelf(:answered)))
    == ids_of(newest.filter(it => it.answer?.author == person))
}

fn compare_desk(admin: TestClient, questions: [ModelQuestion], today: Int) {
  ranking = questions.filter(it => it.status(today) is :stale).sorted_by(it => {
    answer = it.answer else panic("it's stale")
    (-it.readers.size, answer.checked.0 + answer.days, answer.checked.1)
  })

  ended = questions
    .filter(it => it.status(today) is :ended)
    .sorted_by(it => it.answer?.end?.day else panic("it has ended"))
  desk = admin.send(Server.moderation.desk())
  expect desk.stale.map(it => copy it.question_id) == ids_of(ranking)
  expect desk.ended.map(it => copy it.question_id) == ids_of(ended)
  expect admin.send(Server.for_you.counts()).to_moderate
    == questions.count(it => it.status(today) is :reopened | :ended)
}

// Each question starts with an answer that has just gone stale.
fn play_steps(steps: [Step]) {
  var clients: List<TestClient> = [joined("ann"), joined("bo"), signed_in("admin")], today = 0
  var questions = Subject.all.map(it => ModelQuestion {
    id: answered(clients[Int(it.asker)], clients[Int(it.first_author)]),
    asker: it.asker,
    answer: ModelAnswer { author: it.first_author, checked: (0, Int(it) - Subject.all.size) },
  })

  for number, step in [Step.pause(:almost_a_month), :pause(:a_day)] + steps {
    match step {
      :act(person, subject, deed) => {
        edit question = questions[Int(subject)]

        // With no answer, there's no version to send.
        if question.answer is none and deed is not (:reply | :accept(_, _) | :bookmark(_)) {
          continue
        }

        if question.allows(person, deed, today) {
          attempt(clients, person, question.id, deed, (today, number))
          question.apply(person, deed, (today, number))
        } else {
          expect attempt(clients, person, question.id, deed, (today, number)) fails CallError {
            kind: :forbidden,
            ..,
          }

          if deed is :accept(author, is_copy) and not (is_copy and author == question.asker) {
            question.has_spare_reply = true
          }
        }
      }
      :pause(pause) => {
        skip_days(pause.days)
        today += pause.days
        clients = Person.all.map(person => signed_in(person.name))
      }
      :crash => {
        kill()
        start([])
      }
    }

    compare_desk(clients[Int(Person.admin)], questions, today)
    for person in Person.all {
      compare_list(clients[Int(person)], person, questions.reversed(), today)
      compare_for_you(clients[Int(person)], person, questions.reversed(), today)
    }
  }
}

type Steps = List<Step> where it.size <= 30

test "the server agrees with a plain model" (steps: Steps) with scenarios {
  set_time_limit(5m)
  play(() => play_steps(steps))
}

// Generated steps seldom get two questions this far.
test "the model agrees while two answers are challenged, retired and replaced" with scenarios {
  deeds: [Deed] = [:challenge, :reply, :settle(:retire), :accept(:bo, false)]
  play(() => play_steps(deeds.flat_map(deed => [
    Step.act(:admin, :keys, deed),
    :act(:admin, :lunch, deed),
  ])))
}

test "the model agrees while two answers end, one of them under a challenge" with scenarios {
  play(() => play_steps([
    :act(:ann, :keys, :end_after(:almost_a_month)),
    :act(:bo, :lunch, :end_after(:a_day)),
    :act(:ann, :keys, :confirm),
    :act(:bo, :keys, :challenge),
    :pause(:almost_a_month),
    :act(:bo, :keys, :withdraw),
    :crash,
    :act(:admin, :keys, :end_after(:a_day)),
    :act(:admin, :lunch, :remove_date),
    :pause(:a_day),
    :act(:admin, :keys, :settle(:retire)),
  ]))
}

// The admin wrote the printer's answer, and the others are still fresh in the second round.
test "the model agrees on which answers can be kept and confirmed" with scenarios {
  round = Subject.all.flat_map(subject => [
    Step.act(:ann, subject, :challenge),
    :act(:ann, subject, :settle(:keep_and_confirm)),
    :act(:admin, subject, :settle(:keep_and_confirm)),
  ])

  play(() => play_steps(round + [Step.crash] + round + [Step.pause(:two_months)] + round))
}
