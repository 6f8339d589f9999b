import calls { CallError }
import test_tabs { css }
import server/scenarios { becomes_true, wait }
import ./helpers { accept_post, ask_about, joined, reply_with, rewrite, signed_in }
import ./main { play }
import ./threads

test "replies reach the asker's screen in order, under the right question"
    with scenarios, test_tabs {
  play(() => {
    (ann, bo) = (joined("ann"), joined("bo"))
    (key, printer) = (ask_about(ann, "Where's the key?"), ask_about(ann, "Which printer?"))
    (anns_tab, bos_tab) = (ann.open_tab("/questions/{key}"), bo.open_tab("/"))
    bos_tab.click("Where's the key?")
    bos_tab.type("Your reply", "Under the mat.")
    bos_tab.click("Post reply")
    expect bos_tab.value("Your reply") == ""
    _ = reply_with(bo, printer, "The big one.")
    _ = reply_with(ann, key, "Which mat?")

    expect becomes_true(3s, () => anns_tab.is_visible("2 replies"))
    expect anns_tab.texts(css(".reply .writing")) == ["Under the mat.", "Which mat?"]
    expect anns_tab.texts(css(".reply strong")) == ["bo", "ann"]
  })
}

test "a reply is posted once, whatever the network does" with scenarios, test_tabs {
  play(() => {
    ann = joined("ann")
    tab = ann.open_tab("/questions/{ask_about(ann, "Where's the key?")}")
    tab.type("Your reply", "Found it.")
    tab.set_network(each(:lost_request(1), :lost_reply(1), :repeat(5s)))
    tab.click("Post reply")
    wait(45s)
    expect tab.texts(css(".reply .writing")) == ["Found it."]
  })
}

test "a question that doesn't exist can't be opened or replied to" with scenarios, test_tabs {
  play(() => {
    ann = joined("ann")
    expect ann.send(Server.replies.post("nothing", "Hello?")) fails e and e.kind is :not_found
    expect ann.open_tab("/questions/nothing")
      .is_visible("That question isn't here. It may have been deleted.")
  })
}

test "one person can't bury a question in replies, nor stop others from replying" with scenarios {
  play(() => {
    (ann, mal) = (joined("ann"), joined("mal"))
    id = ask_about(ann, "Where's the key?")
    for _ in 0..100 { mal.send(Server.replies.post(id, "Me again.")) }
    expect mal.send(Server.replies.post(id, "Me again.")) fails e and e.kind is :forbidden
    expect reply_with(ann, id, "Please stop.") succeeds
    expect reply_with(mal, ask_about(ann, "Which printer?"), "The big one.") succeeds
  })
}

test "an author edits their reply, and then deletes it" with scenarios, test_tabs {
  play(() => {
    (id, bo) = (ask_about(joined("ann"), "Where's the key?"), joined("bo"))
    _ = reply_with(bo, id, "Under the cat.")
    tab = bo.open_tab("/questions/{id}")
    tab.click("Edit your reply")
    tab.type("Reply", "Under the mat.")
    tab.click("Save")
    expect tab.texts(css(".reply .writing")) == ["Under the mat."]
    tab.click("Delete bo's reply")
    tab.click("Delete")
    expect tab.count(css(".reply")) == 0
  })
}

test "a reply that was edited after it was read isn't accepted or deleted" with scenarios {
  play(() => {
    (ann, bo) = (joined("ann"), joined("bo"))
    as_read = reply_with(bo, ask_about(ann, "Where's the key?"), "Under the mat.")
    rewrite(bo, as_read, "Break a window.")
    expect accept_post(ann, as_read) fails e and e.code == "changed_elsewhere"
    deleting = Server.replies.delete(Seen.of(as_read))
    expect signed_in("admin").send(deleting) fails e and e.code == "changed_elsewhere"
  })
}

type Stage = posted | accepted | replaced

test "the server allows just the edits and deletions that a reply offers" with scenarios {
  play(() => {
    (ann, bo, stage) = (joined("ann"), joined("bo"), each(Stage.posted, :accepted, :replaced))
    id = ask_about(ann, "Where's the key?")
    post = reply_with(bo, id, "Under the mat.")
    if stage is not :posted { accept_post(ann, post) }
    if stage is :replaced { accept_post(ann, reply_with(ann, id, "At reception.")) }

    name = each("ann", "bo", "admin")
    may_edit = name == "bo" and stage is :posted
    may_delete = may_edit or (name == "admin" and stage is not :accepted)
    user = signed_in(name)
    for listed in user.send(Server.threads.get(id)).replies {
      expect (listed.may_edit, listed.may_delete) == (may_edit, may_delete)
    }

    expect may_edit != (rewrite(user, post, post.text) fails CallError { kind: :forbidden, .. })
    expect may_delete
      != (user.send(Server.replies.delete(Seen.of(post))) fails CallError { kind: :forbidden, .. })
  })
}
