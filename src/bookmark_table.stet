// Who has bookmarked what is private. Other modules can't name the table, and these functions give
// them only a count, or the bookmarks of a User, which nothing but the caller's session can make.
part of state

pub data BookmarkIndexes { reader: store.Index<Text> }

pub BookmarkIndexes is store.Indexes<(Text, Text), Moment> {
  fn add_keys(edit self, key: (Text, Text), _added_at: Moment) { @reader.add(key.1) }
}

pub fn State.bookmark_count(self, question_id: Str) -> Int {
  claim result == @bookmarks.count_in(:under(question_id))

  @bookmarks.count_under(question_id)
}

pub fn State.has_bookmarked(self, user: User, question_id: Str) -> Bool {
  @bookmarks.has((question_id, user.id))
}

// Returns the questions' ids.
pub fn State.bookmarked_by(self, user: User) -> List<Text> {
  @bookmarks.all_with_key(it => it.reader, user.id).map(row => row.key().0)
}

pub fn State.add_bookmark(edit self, user: User, question_id: Str, now: Moment) {
  @bookmarks.put((question_id, user.id), now)
}

pub fn State.remove_bookmark(edit self, user: User, question_id: Str) {
  @bookmarks.remove((question_id, user.id))
}
