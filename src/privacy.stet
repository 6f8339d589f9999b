// Proves that nobody, whatever their role, can tell whose a bookmark is. Each proof makes the same
// call on two boards that differ only in that, and compares the replies or the refusals. Nothing
// calls this code, and `stet prove` proves it. main.stet says which exports may read a bookmark.
import calls { Seen }
import server/backend { Now, Staff, User }
import ./board { Request }
import ./bookmarks
import ./for_you { Shelf }
import ./moderation
import ./questions { Outline }
import ./state { State }
import ./threads

pub data Boards { one: State, other: State }

spec fn Boards.look_alike(self, user: User) -> Bool { @one.looks_like(@other, user) }

type Outcome<T, E> = replied(T) | refused(E)

fn outcome<T, E>(db: State, call: fn(State) -> T fails E) -> Outcome<T, E> {
  :replied(call(db) catch refusal { return :refused(refusal) })
}

fn Boards.agree<T, E>(self, call: fn(State) -> T fails E) -> ProofOnly<Bool> fails nothing {
  (first, second) = (outcome(@one, call), outcome(@other, call))
  proof_only(identical(first, second))
}

// ## Questions

pub fn same_thread(boards: Boards, user: User, now: Now, id: Text) -> ProofOnly<Bool> {
  proved require boards.look_alike(user)
  claim result

  boards.agree(db => threads.get(user, db, now, id))
}

pub fn same_list(boards: Boards, user: User, now: Now, request: Request) -> ProofOnly<Bool> {
  proved require boards.look_alike(user)
  claim result

  boards.agree(db => board.list(user, db, now, request))
}

pub fn same_suggestions(boards: Boards, user: User, now: Now, title: Text) -> ProofOnly<Bool> {
  proved require boards.look_alike(user)
  claim result

  boards.agree(db => board.similar(user, db, now, title))
}

pub fn same_topics(boards: Boards, user: User) -> ProofOnly<Bool> {
  proved require boards.look_alike(user)
  claim result

  boards.agree(db => board.topics(user, db))
}

pub fn same_desk(boards: Boards, staff: Staff, now: Now) -> ProofOnly<Bool> {
  proved require boards.look_alike(User.of_staff(staff))
  claim result

  boards.agree(db => moderation.desk(staff, db, now))
}

// ## For you

// Shows the prover that the user's own bookmarks come in the same order on both.
fn Boards.compare_own_bookmarks(self, user: User) {
  proved require @look_alike(user)
  claim identical(@one.bookmarked_by(user), @other.bookmarked_by(user))

  (first, second) = (@one.bookmarked_by(user), @other.bookmarked_by(user))
  proof same_members_sorted(first, second, (a, b) => a < b)
}

pub fn same_to_do(boards: Boards, user: User, now: Now) -> ProofOnly<Bool> {
  proved require boards.look_alike(user)
  claim result

  boards.compare_own_bookmarks(user)
  boards.agree(db => for_you.to_do(user, db, now))
}

pub fn same_shelf(boards: Boards, user: User, now: Now, which: Shelf) -> ProofOnly<Bool> {
  proved require boards.look_alike(user)
  claim result

  boards.compare_own_bookmarks(user)
  boards.agree(db => for_you.shelf(user, db, now, which))
}

pub fn same_counts(boards: Boards, user: User, now: Now) -> ProofOnly<Bool> {
  proved require boards.look_alike(user)
  claim result

  boards.compare_own_bookmarks(user)
  boards.agree(db => for_you.counts(user, db, now))
}

// ## The mutations that change bookmarks

// The boards have to look alike afterward too, or the next query could tell them apart.
fn Boards.stay_alike<E>(edit self, user: User, change: fn(edit State) fails E) -> ProofOnly<Bool>
    fails nothing {
  (first, second) = (refusal_of(edit @one, change), refusal_of(edit @other, change))
  proof_only(identical(first, second) and @look_alike(user))
}

fn refusal_of<E>(edit db: State, change: fn(edit State) fails E) -> E? {
  change(edit db) catch refusal { return refusal }
  none
}

pub fn same_bookmarking(
  edit boards: Boards,
  user: User,
  now: Now,
  id: Text,
  is_bookmarked: Bool,
) -> ProofOnly<Bool> {
  proved require boards.look_alike(user)
  claim result

  boards.stay_alike(user, db => bookmarks.set(user, edit db, now, id, is_bookmarked))
}

pub fn same_deletion(edit boards: Boards, user: User, seen: Seen<Outline>) -> ProofOnly<Bool> {
  proved require boards.look_alike(user)
  claim result

  boards.stay_alike(user, db => questions.delete(user, edit db, seen))
}
