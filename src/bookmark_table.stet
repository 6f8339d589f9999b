// Who has bookmarked what is private. Other modules can't name the table, and these functions give
// them only a count, or the bookmarks of a User, which nothing but the caller's session can make.
// Its rows aren't `Private`, since that doesn't hide a row's key, which here is the secret.
part of state

pub data BookmarkIndexes { reader: store.Index<Text> }

pub BookmarkIndexes is store.Indexes<(Text, Text), Moment> {
  fn add_keys(edit self, key: (Text, Text), _added_at: Moment) { @reader.add(key.1) }
}

pub spec fn State.true_bookmark_count(self, question_id: Str) -> Int {
  @bookmarks.count_in(:under(question_id))
}

pub fn State.bookmark_count(self, question_id: Str) -> Int {
  claim result == @true_bookmark_count(question_id)

  @bookmarks.count_under(question_id)
}

pub fn State.has_bookmarked(self, user: User, question_id: Str) -> Bool {
  @bookmarks.has((question_id, user.id))
}

// All that a user may know about a question's bookmarks.
pub data Tally { question_id: Text, count: Int, includes_user: Bool }

pub fn State.tally_bookmarks(self, user: User, question_id: Str) -> Tally {
  claim result.question_id == question_id and result.count == @true_bookmark_count(question_id)
  claim result.includes_user == (@bookmarks.row((question_id, user.id)) is not none)

  Tally {
    question_id,
    count: @bookmark_count(question_id),
    includes_user: @has_bookmarked(user, question_id),
  }
}

// Returns the questions' ids.
pub fn State.bookmarked_by(self, user: User) -> List<Text> {
  claim every id: Text { result.has(id) == @bookmarks.has((id, user.id)) }
  claim result.strictly_sorted((a, b) => a < b)

  @bookmarks
    .all_with_key(it => it.reader, user.id)
    .keys()
    .map(((question_id, _)) => copy question_id)
}

pub fn State.add_bookmark(edit self, user: User, question_id: Str, now: Moment) {
  @bookmarks.put((question_id, user.id), now)
}

pub fn State.remove_bookmark(edit self, user: User, question_id: Str) {
  @bookmarks.remove((question_id, user.id))
}

// The two differ only in which other people the bookmarks belong to, and when those were added.
// This reads the table itself, so that a leak in a function above can't excuse itself.
pub spec fn State.looks_like(self, other: State, viewer: User) -> Bool {
  identical(self, State { ..other, bookmarks: @bookmarks })
    and (every id: Text { @true_bookmark_count(id) == other.true_bookmark_count(id) })
    and every id: Text {
      @bookmarks.row((id, viewer.id)) == other.bookmarks.row((id, viewer.id))
    }
}
