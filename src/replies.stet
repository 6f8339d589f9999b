// Writing a reply.
import server/backend { Tx, User }
import ./access
import ./state { Reply, ReplyText, State }

// A reply as someone saw it.
pub data Post { question_id: Text, id: Text, text: ReplyText }

export mutation post(user: User, edit db: State, edit tx: Tx, question_id: Text, text: ReplyText) {
  _ = access.question(db, user, question_id)
  reply = Reply { author_id: user.id, posted_at: tx.now, text }
  db.replies.insert((question_id, tx.new_id()), reply)
}
