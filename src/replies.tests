import test_tabs { css }
import server/scenarios { TestClient, becomes_true, wait }
import ./account { joined }
import ./main { play }
import ./questions { ask_about }
import ./threads

// Posts a reply, and returns it as the question's screen has it.
pub fn reply_with(author: TestClient, question_id: Str, text: ReplyText) -> Post {
  author.send(Server.replies.post(question_id, text))
  thread = author.send(Server.threads.get(question_id))
  copy (thread.replies.last() else panic("it has just been posted")).post
}

test "replies reach the asker's screen in order, under the right question"
    with scenarios, test_tabs {
  play(() => {
    (ann, bo) = (joined("ann"), joined("bo"))
    (key, printer) = (ask_about(ann, "Where's the key?"), ask_about(ann, "Which printer?"))
    (anns_tab, bos_tab) = (ann.open_tab("/questions/{key}"), bo.open_tab("/"))
    bos_tab.click("Where's the key?")
    bos_tab.type("Your reply", "Under the mat.")
    bos_tab.click("Post reply")
    expect bos_tab.value("Your reply") == ""
    _ = reply_with(bo, printer, "The big one.")
    _ = reply_with(ann, key, "Which mat?")

    expect becomes_true(3s, () => anns_tab.is_visible("2 replies"))
    expect anns_tab.texts(css(".reply .writing")) == ["Under the mat.", "Which mat?"]
    expect anns_tab.texts(css(".reply strong")) == ["bo", "ann"]
  })
}

test "a reply is posted once, whatever the network does" with scenarios, test_tabs {
  play(() => {
    ann = joined("ann")
    tab = ann.open_tab("/questions/{ask_about(ann, "Where's the key?")}")
    tab.type("Your reply", "Found it.")
    tab.set_network(each(:lost_request(1), :lost_reply(1), :repeat(5s)))
    tab.click("Post reply")
    wait(45s)
    expect tab.texts(css(".reply .writing")) == ["Found it."]
  })
}

test "a question that doesn't exist can't be opened or replied to" with scenarios, test_tabs {
  play(() => {
    ann = joined("ann")
    expect ann.send(Server.replies.post("nothing", "Hello?")) fails e and e.kind is :not_found
    expect ann.open_tab("/questions/nothing")
      .is_visible("That question isn't here. It may have been deleted.")
  })
}
