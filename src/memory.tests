// A request has a limit on its memory, so one that held all that people had written would fail once
// they had written enough. These tests scale that down to 6 MB of writing and a limit of 1 MB.
import tasks
import server/backend { Now, fake_user }
import ./board { Request }
import ./state { Details, Question, empty_board }

const row_count = 300
const now: Now = Moment.epoch()
const longest_details: Details = "🌱".repeat(5_000)
const limits = tasks.Limits { memory: 1 << 20 }

test "the first screen opens, however much one member has asked" {
  var db = empty_board()
  question = Question { asker_id: "mal", asked_at: now, title: "Why?", details: longest_details }
  for number in 0..row_count { db.questions.insert("{number}", question) }
  expect tasks.isolated(
    limits: limits,
    () => board.list(fake_user("ann"), db, now, Request {}).counts[0],
  ) == row_count
}
