import test_tabs { css }
import server/scenarios { becomes_true }
import ./helpers {
  accept_post, answered, ask_about, bookmark, challenge_answer, confirm_answer, ended_rate,
  fresh_rate, invited, joined, label_on, open_question, reply_with, rule_on, set_end_date,
  signed_in, skip_days, stale_rate, to_do_for,
}
import ./main { play }
import ./threads

with scenarios, test_tabs

test "For you has just what needs a person, once each, until someone deals with it" {
  play(() => {
    (ann, bo) = (joined("ann"), joined("bo"))
    (challenged, kept) = (answered(bo, ann, "Challenged"), answered(bo, bo, "Bookmarked"))
    for id in [copy kept, answered(ann, bo, "Both"), answered(bo, ann, "Her own")] {
      bookmark(ann, id)
    }

    _ = (answered(ann, bo, "Asked"), answered(bo, bo, "Not hers"), ask_about(ann, "No replies"))
    _ = reply_with(bo, ask_about(ann, "Replied to"), "Try this.")
    skip_days(30)
    challenge_answer(signed_in("bo"), challenged)

    tab = signed_in("ann").open_tab("/for-you")
    expect tab.texts(css(".to-do h2, .to-do h3")) == [
      "Your answer was challenged", "Challenged",
      "Did one of the replies work?", "Replied to",
      "Is this still right?", "Both", "Bookmarked", "Asked",
    ]
    expect tab.texts(css("nav .badge")) == ["5"]
    expect signed_in("admin").open_tab("/").texts(css("nav .badge")) == ["1"]
    confirm_answer(signed_in("admin"), kept)
    expect becomes_true(3s, () => tab.texts(css("nav .badge")) == ["4"])
  })
}

test "an asker isn't asked to choose a reply that's been retired" {
  play(() => {
    id = stale_rate()
    ann = signed_in("ann")
    challenge_answer(ann, id)
    expect ann.send(Server.for_you.counts()) == Counts { to_do: 0, to_moderate: 0 }
    rule_on(signed_in("mo"), id, :retire)
    expect ann.open_tab("/for-you").is_visible("Nothing needs you right now.")
  })
}

test "an asker is asked to choose a correction of a retired answer, but not their own copy of it" {
  play(() => {
    (id, ann) = (fresh_rate(), signed_in("ann"))
    challenge_answer(signed_in("cy"), id)
    rule_on(signed_in("mo"), id, :retire)
    expect accept_post(ann, reply_with(ann, id, " 45p ")) fails e and e.kind is :forbidden
    expect to_do_for("ann").is_empty()

    _ = reply_with(ann, id, "45P")
    expect to_do_for("ann") == ["Did one of the replies work?", "Mileage rate?"]
    expect ann.send(Server.threads.get(id)).replies.map(it => it.may_accept) == [false, false, true]
    tab = open_question("ann", id)
    tab.click("Accept as the answer: ann's reply")
    expect tab.texts(css(".answer .writing")) == ["45P"]
    expect label_on(tab) == ["Fresh", "Best before Mar 31, 2027", "1 mo"]
    expect tab.is_visible("Not checked by a coworker")
  })
}

test "a moderator who asked isn't asked to choose a former answer, though they could accept it" {
  play(() => {
    (mo, _) = invited("mo", :moderator)
    id = answered(mo, joined("bo"))
    challenge_answer(mo, id)
    rule_on(mo, id, :retire)
    expect mo.send(Server.threads.get(id)).replies[0].may_accept
    expect to_do_for("mo").is_empty()
  })
}

test "a deleted question leaves For you, the shelves and the number beside Moderation" {
  play(() => {
    (id, cy) = (fresh_rate(), signed_in("cy"))
    bookmark(cy, id)
    challenge_answer(cy, id)
    mo = open_question("mo", id)
    expect mo.texts(css("nav a[href='/moderation'] .badge")) == ["1"]
    expect to_do_for("bo") == ["Your answer was challenged", "Mileage rate?"]
    expect cy.send(Server.for_you.shelf(:bookmarked)).size == 1

    mo.click("Question menu")
    mo.click("Delete question")
    mo.click("Delete")
    expect mo.is_visible("Moderation") and mo.count(css("nav .badge")) == 0
    expect to_do_for("bo").is_empty()
    expect cy.open_tab("/for-you").has_text(css(".shelves .empty"), "Bookmark the answers")
  })
}

test "For you has an ended answer for its asker and its author, once each" {
  play(() => {
    id = ended_rate()
    (ann, heading) = (signed_in("ann"), "This has ended. What's the answer now?")
    for name in ["ann", "cy"] { bookmark(signed_in(name), id) }
    set_end_date(ann, answered(ann, ann, "Door code?"), "2027-04-12")
    skip_days(1)
    expect to_do_for("ann") == [heading, "Door code?", "Mileage rate?"]
    expect to_do_for("bo") == [heading, "Mileage rate?"]
    expect to_do_for("cy").is_empty() and to_do_for("mo").is_empty()
    expect ann.send(Server.for_you.counts()) == Counts { to_do: 2, to_moderate: 0 }
  })
}

test "each of a person's shelves has only their questions" {
  play(() => {
    (ann, bo) = (joined("ann"), joined("bo"))
    (keys, lunch) = (answered(ann, bo, "Keys"), answered(bo, ann, "Lunch"))
    accept_post(bo, reply_with(bo, answered(bo, ann, "Replaced"), "At reception."))
    bookmark(bo, keys)
    tab = ann.open_tab("/for-you")
    expect tab.has_text(css(".empty"), "Bookmark the answers that you rely on")

    tab.click("Asked")
    expect tab.texts(css(".shelves h3")) == ["Keys"]
    tab.click("Answered")
    expect tab.texts(css(".shelves h3")) == ["Lunch"]
    bookmark(ann, lunch)
    tab.click("Bookmarked")
    expect tab.texts(css(".shelves h3")) == ["Lunch"]
  })
}
