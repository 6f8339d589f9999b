// Writing, editing and deleting a reply.
import calls { Edit, Seen }
import server/backend { Tx, User }
import ./access
import ./state { Reply, ReplyText, State }
import ./visible_text { check_visible, is_visible }

// A reply as someone saw it.
pub data Post { question_id: Text, id: Text, text: ReplyText }

export mutation post(user: User, edit db: State, edit tx: Tx, question_id: Text, text: ReplyText) {
  spec has_room = (old db).count_replies_by(user.id, question_id) < 100
  claim succeeds == (db.questions.has(question_id) and has_room and is_visible(text))
  claim if succeeds {
    any id: Text {
      not (old db).replies.has((question_id, id))
        and db.replies.row((question_id, id))?.text == text
    }
  }

  check_visible(:new_reply, text)
  access.check_may_reply(db, user, question_id)
  reply = Reply { author_id: user.id, posted_at: tx.now, text }
  db.replies.insert((question_id, tx.new_id()), reply)
}

export mutation update(
  user: User,
  edit db: State,
  question_id: Text,
  id: Text,
  change: Edit<ReplyText>,
) -> ReplyText {
  saved = access.reply(db, user, question_id, id, :update)
  text = change.over(saved.text)
  if text != saved.text { check_visible(:edited_reply, text) }
  db.replies.put((question_id, id), Reply { ..saved, text })
  text
}

export mutation delete(user: User, edit db: State, seen: Seen<Post>) {
  Post { question_id, id, .. } = seen.value
  saved = access.reply(db, user, question_id, id, :delete)
  seen.check_unchanged(Post { question_id, id, text: saved.text })
  db.replies.remove((question_id, id))
}
