// A request has a limit on its memory, so one that held all that people had written would fail once
// they had written enough. These tests scale that down to 6 MB of writing and a limit of 1 MB.
import tasks
import time
import server/backend { Now, fake_user }
import ../share/shelf_life { EndDate, ShelfLife }
import ./board { Request }
import ./for_you
import ./moderation
import ./state { Answer, Details, Ending, Question, Reply, ReplyText, State, empty_board }

const row_count = 300
const now: Now = Moment.epoch()
const longest_details: Details = "🌱".repeat(5_000)
const longest_reply: ReplyText = "🌱".repeat(5_000)
const limits = tasks.Limits { memory: 1 << 20 }

type Flood = questions | replies_to_one | replies_to_each

// Ann has asked and bookmarked every question, so they're all on her screens.
fn flooded(flood: Flood) -> State {
  var db = empty_board()
  details: Details = if flood is :questions { longest_details } else { "" }
  for number in 0..row_count {
    id: Text = "{number}"
    db.questions.insert(id, Question { asker_id: "ann", asked_at: now, title: "Keys", details })
    db.add_bookmark(fake_user("ann"), id, now)
    reply = Reply { author_id: id, posted_at: now, text: longest_reply }
    if flood is :replies_to_one { db.replies.insert(("0", id), reply) }
    if flood is :replies_to_each { db.replies.insert((id, id), reply) }
  }

  db
}

test "no list, nor the counts above every screen, holds all that's been written" (flood: Flood) {
  db = flooded(flood)
  sizes = tasks.isolated(limits: limits, () => {
    ann = fake_user("ann")
    (
      board.list(ann, db, now, Request {}).counts[0],
      board.list(ann, db, now, Request { search: "zebra" }).counts[0],
      board.similar(ann, db, now, "Keys").size,
      board.topics(ann, db).size,
      for_you.shelf(ann, db, now, :bookmarked).size,
      for_you.to_do(ann, db, now).sum(it => it.summaries.size),
      for_you.counts(ann, db, now).to_do,
    )
  })

  replied_to = match flood {
    :questions => 0
    :replies_to_one => 1
    :replies_to_each => row_count
  }

  expect sizes == (row_count, 0, 4, 0, row_count, replied_to, replied_to)
}

test "no list of ended answers holds all that's been written" {
  var db = flooded(:replies_to_each)
  ending = Ending {
    date: EndDate { day: time.date(now), comes_at: now, set_at: now },
    setter_id: "ann",
  }

  for id in db.questions.all().keys() {
    db.answers.put(id, Answer {
      reply_id: id,
      life: ShelfLife.starting(now),
      checker_id: "ann",
      ending,
    })
  }

  sizes = tasks.isolated(
    limits: limits,
    () => (
      for_you.to_do(fake_user("ann"), db, now).sum(it => it.summaries.size),
      moderation.ended_list(db, fake_user("mo"), now).size,
    ),
  )

  expect sizes == (row_count, row_count)
}
