import icons { Icon }
import ../../src/bookmarks

// The button changes as soon as it's pressed, and goes back if the server refuses.
pub view BookmarkButton(question_id: Str, count: Int, is_saved: Bool, ...button) {
  live is_on = Server.bookmarks.set.pending_for(question_id)?.is_bookmarked else is_saved
  live others = if is_saved { count - 1 } else { count }

  <button
    class="bookmark ghost"
    aria-pressed={@is_on}
    data-tip={
      if @is_on { "Remove your bookmark" } else { "Bookmark this. Others see only the count." }
    }
    on.click={Server.bookmarks.set(question_id, not @is_on)}
    ...
  >
    <Icon name={icons.bookmark}/>
    "{if @is_on { @others + 1 } else { @others }}"
  </button>
}
