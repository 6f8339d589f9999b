// Changing a question's title or details once it has replies.
import calls { Edit }
import test_tabs { css }
import server/scenarios { wait }
import ./helpers {
  answer_to, answered, ask_about, challenge_answer, invited, joined, open_editor, race, reply_with,
  reword, signed_in, skip_days, stale_rate,
}
import ./main { play }
import ./questions { Wording }
import ./threads

test "an asker can't turn a reply into the answer to another question" with scenarios {
  play(() => {
    ann = joined("ann")
    id = ask_about(ann, "Can I expense a taxi?")
    _ = reply_with(joined("bo"), id, "Yes")
    expect reword(ann, id, Wording { title: "Can I expense a holiday?" }) fails e
      and e.kind is :forbidden
  })
}

test "a moderator can't reword an answered question without the history showing it" with scenarios {
  play(() => {
    (bo, (mo, _)) = (joined("bo"), invited("mo", :moderator))
    id = answered(joined("ann"), bo, "Can I expense a taxi?", "Yes")
    reword(mo, id, Wording { title: "Can I expense a car?" })
    expect bo.send(Server.threads.get(id)).history.map(it => copy it.person) == ["mo", "ann"]
  })
}

test "an asker can correct a question until someone else replies, and then only its topics"
    with scenarios, test_tabs {
  play(() => {
    ann = joined("ann")
    id = ask_about(ann, "Can I expense a taxy?")
    _ = reply_with(ann, id, "Anyone?")
    tab = ann.open_tab("/questions/{id}")
    note = "Now that someone else has replied, you can only change the topics."
    open_editor(tab)
    expect not tab.is_visible(note)
    tab.type("Question", "Can I expense a taxi?")
    tab.click("Save")
    expect tab.texts(css("h1, .history")) == ["Can I expense a taxi?"]

    open_editor(tab)
    _ = reply_with(joined("bo"), id, "Yes")
    tab.type("Question", "Can I expense a holiday?")
    tab.click("Save")
    wait(3s)
    expect tab.has_text(css("dialog"), "Clarify in a reply.") and tab.is_visible(note)
    expect ann.send(Server.threads.get(id)).outline.wording.title == "Can I expense a taxi?"

    tab.type("Question", "Can I expense a taxi?")
    tab.paste("Topics", "travel,")
    tab.click("Save")
    expect tab.texts(css("h1, .topic, .history")) == ["Can I expense a taxi?", "#travel"]
  })
}

test "any member can read what a moderator reworded, and the answer keeps its days"
    with scenarios, test_tabs {
  play(() => {
    (bo, (mo, _)) = (joined("bo"), invited("mo", :moderator))
    id = answered(joined("ann"), bo, "Can I expense a taxi?", "Yes")
    skip_days(10)
    home = Wording { title: "Can I expense a taxi home?" }
    for wording in [copy home, copy home, Wording { ..home, topics: ["travel"] }] {
      reword(mo, id, wording)
      tab = bo.open_tab("/questions/{id}")
      expect tab.is_visible("Fresh") and tab.name_of(css(".time-left")) == "20 of 30 days left"
      expect not tab.is_visible("Not checked by a coworker")
      expect tab.texts(css(".history p, .history small")) == [
        "mo reworded the question, which was: “Can I expense a taxi?”",
        "It had no details.",
        "Mar 11, 2027",
        "ann accepted bo's reply",
        "Mar 1, 2027",
      ]
    }
  })
}

test "a moderator's new details are recorded from the first reply, even if it's all their own"
    with scenarios, test_tabs {
  play(() => {
    (mo, _) = invited("mo", :moderator)
    id = ask_about(mo, "Taxi?")
    reword(mo, id, Wording { title: "Taxi?", details: "To the station." })
    _ = reply_with(mo, id, "Yes")
    reword(mo, id, Wording { title: "Taxi?", details: "To Paris." })
    tab = joined("bo").open_tab("/questions/{id}")
    expect tab.count(css(".history li")) == 1
    tab.click("Earlier details")
    expect tab.texts(css(".history .writing")) == ["To the station."]
  })
}

test "an entry says that only the details were reworded, whatever becomes of the title later"
    with scenarios, test_tabs {
  play(() => {
    (ann, admin) = (joined("ann"), signed_in("admin"))
    id = ask_about(ann, "Taxi?")
    _ = reply_with(ann, id, "Anyone?")
    reword(admin, id, Wording { title: "Taxi?", details: "To the station." })

    // Only she has replied, so this adds no entry.
    reword(ann, id, Wording { title: "Bus?" })
    expect ann.open_tab("/questions/{id}").texts(css(".history p"))
      == ["Admin reworded the question's details", "It had no details."]
  })
}

test "a rewording leaves a challenge open" with scenarios {
  play(() => {
    id = stale_rate()
    mo = signed_in("mo")
    challenge_answer(signed_in("ann"), id)
    earlier = answer_to(mo, id)
    reword(mo, id, Wording { title: "Mileage rate for cars?" })
    later = answer_to(mo, id)
    expect later.challenge == earlier.challenge and later.version.life == earlier.version.life
  })
}

test "of two moderators who reword at once, one is saved and recorded" with scenarios {
  play(() => {
    (admin, (mo, _)) = (signed_in("admin"), invited("mo", :moderator))
    (id, as_read) = (answered(admin, mo, "Taxi?"), Wording { title: "Taxi?" })
    _ = race([
      admin.new_call(Server.questions.update(id, Edit.of(as_read, Wording { title: "Bus?" }))),
      mo.new_call(Server.questions.update(id, Edit.of(as_read, Wording { title: "Car?" }))),
    ])
    thread = mo.send(Server.threads.get(id))
    expect thread.history.map(it => copy it.happening) == [:retitled("Taxi?", ""), :accepted]
    expect "{thread.history[0].person} {thread.outline.wording.title}" is "Admin Bus?" | "mo Car?"
  })
}
