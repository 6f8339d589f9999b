// One question, with everything that its screen shows.
import server/backend { User }
import ./access
import ./account { name_of }
import ./questions { Wording }
import ./state { Reply, ReplyText, State }

pub data Thread {
  id: Text,
  wording: Wording,
  asker: Text,
  asked_at: Moment,
  replies: List<ListedReply>,
}

// A reply as someone saw it.
pub data Post { question_id: Text, id: Text, text: ReplyText }

pub data ListedReply { post: Post, author: Text, posted_at: Moment }

export query get(user: User, db: State, id: Text) -> Thread {
  question = access.question(db, user, id)
  Thread {
    id,
    wording: Wording { title: question.title, details: question.details },
    asker: name_of(db, question.asker_id),
    asked_at: question.asked_at,
    replies: db.replies.all().under(id).map(row => list_reply(db, id, row.key().1, row.value())),
  }
}

fn list_reply(db: State, question_id: Str, id: Str, reply: Reply) -> ListedReply {
  ListedReply {
    post: Post { question_id, id, text: reply.text },
    author: name_of(db, reply.author_id),
    posted_at: reply.posted_at,
  }
}
