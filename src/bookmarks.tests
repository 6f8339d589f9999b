import test_tabs { css }
import server/scenarios { wait }
import ./helpers { ask_about, bookmark, joined, race }
import ./main { play }
import ./threads

test "each person's bookmark counts once, however many of their calls arrive at once"
    with scenarios {
  play(() => {
    readers = [joined("ann"), joined("bo")]
    id = ask_about(readers[0], "Where's the key?")
    statuses = race(List.filled_by(4, i => readers[i % 2].new_call(Server.bookmarks.set(id, true))))
    expect statuses == [200, 200, 200, 200]

    cy = joined("cy")
    cy.send(Server.bookmarks.set(id, false))
    thread = cy.send(Server.threads.get(id))
    expect thread.bookmark_count == 2 and not thread.is_bookmarked
    expect bookmark(cy, "nothing") fails e and e.kind is :not_found
  })
}

test "a bookmark shows at once, and goes back if it can't be saved" with scenarios, test_tabs {
  play(() => {
    (ann, bo) = (joined("ann"), joined("bo"))
    id = ask_about(ann, "Where's the key?")
    bookmark(bo, id)
    tab = ann.open_tab("/questions/{id}")
    tab.click("Bookmark")
    expect tab.texts(css(".bookmark[aria-pressed=true]")) == ["2"]
    wait(1s)
    tab.click("Bookmark")
    expect tab.texts(css(".bookmark[aria-pressed=false]")) == ["1"]

    wait(1s)
    tab.set_network(:offline)
    tab.click("Bookmark")
    expect tab.texts(css(".bookmark[aria-pressed=true]")) == ["2"]
    wait(1m)
    expect tab.texts(css(".bookmark[aria-pressed=false]")) == ["1"]
  })
}
