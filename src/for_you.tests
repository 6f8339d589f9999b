import test_tabs { css }
import server/scenarios { becomes_true }
import ./helpers {
  accept_post, answered, ask_about, bookmark, challenge_answer, confirm_answer, ended_rate, joined,
  reply_with, rule_on, set_end_date, signed_in, skip_days, stale_rate, to_do_for,
}
import ./main { play }

with scenarios, test_tabs

test "For you has just what needs a person, once each, until someone deals with it" {
  play(() => {
    (ann, bo) = (joined("ann"), joined("bo"))
    (challenged, kept) = (answered(bo, ann, "Challenged"), answered(bo, bo, "Bookmarked"))
    for id in [copy kept, answered(ann, bo, "Both"), answered(bo, ann, "Her own")] {
      bookmark(ann, id)
    }

    _ = (answered(ann, bo, "Asked"), answered(bo, bo, "Not hers"), ask_about(ann, "No replies"))
    _ = reply_with(bo, ask_about(ann, "Replied to"), "Try this.")
    skip_days(30)
    challenge_answer(signed_in("bo"), challenged)

    tab = signed_in("ann").open_tab("/for-you")
    expect tab.texts(css(".to-do h2, .to-do h3")) == [
      "Your answer was challenged", "Challenged",
      "Did one of the replies work?", "Replied to",
      "Is this still right?", "Both", "Bookmarked", "Asked",
    ]
    expect tab.texts(css("nav .badge")) == ["5"]
    expect signed_in("admin").open_tab("/").texts(css("nav .badge")) == ["1"]
    confirm_answer(signed_in("admin"), kept)
    expect becomes_true(3s, () => tab.texts(css("nav .badge")) == ["4"])
  })
}

test "an asker isn't asked to choose a reply that's been retired" {
  play(() => {
    id = stale_rate()
    ann = signed_in("ann")
    challenge_answer(ann, id)
    expect ann.send(Server.for_you.counts()) == Counts { to_do: 0, to_moderate: 0 }
    rule_on(signed_in("mo"), id, :retire)
    expect ann.open_tab("/for-you").is_visible("Nothing needs you right now.")
  })
}

test "For you has an ended answer for its asker and its author, once each" {
  play(() => {
    id = ended_rate()
    (ann, heading) = (signed_in("ann"), "This has ended. What's the answer now?")
    for name in ["ann", "cy"] { bookmark(signed_in(name), id) }
    set_end_date(ann, answered(ann, ann, "Door code?"), "2027-04-12")
    skip_days(1)
    expect to_do_for("ann") == [heading, "Door code?", "Mileage rate?"]
    expect to_do_for("bo") == [heading, "Mileage rate?"]
    expect to_do_for("cy").is_empty() and to_do_for("mo").is_empty()
    expect ann.send(Server.for_you.counts()) == Counts { to_do: 2, to_moderate: 0 }
  })
}

test "each of a person's shelves has only their questions" {
  play(() => {
    (ann, bo) = (joined("ann"), joined("bo"))
    (keys, lunch) = (answered(ann, bo, "Keys"), answered(bo, ann, "Lunch"))
    accept_post(bo, reply_with(bo, answered(bo, ann, "Replaced"), "At reception."))
    bookmark(bo, keys)
    tab = ann.open_tab("/for-you")
    expect tab.has_text(css(".empty"), "Bookmark the answers that you rely on")

    tab.click("Asked")
    expect tab.texts(css(".shelves h3")) == ["Keys"]
    tab.click("Answered")
    expect tab.texts(css(".shelves h3")) == ["Lunch"]
    bookmark(ann, lunch)
    tab.click("Bookmarked")
    expect tab.texts(css(".shelves h3")) == ["Lunch"]
  })
}
