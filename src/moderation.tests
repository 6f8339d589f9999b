// The moderators' screen, with its three lists.
import test_tabs { BrowserTab, css }
import server/scenarios
import ./helpers {
  accept_post, answered, bookmark, challenge_answer, confirm_answer, ended_rate, invited, joined,
  reply_with, set_end_date, signed_in, skip_days,
}
import ./main { play }
import ./state { Title }

// A test can't call `desk` directly, since only a server makes its Staff.
pub fn ended_list(db: State, user: User, now: Moment) -> List<EndedAnswer> {
  order_ended(db, user, now)
}

test "only stale answers are ranked, by bookmarks and then by how long they've been stale"
    with scenarios, test_tabs {
  play(() => {
    (ann, bo) = (joined("ann"), joined("bo"))
    titles: [Title] = ["None", "Later", "Earlier", "Most", "Confirmed", "Challenged"]
    [_, later, earlier, most, confirmed, challenged] =
      titles.map(title => answered(ann, bo, title)) else panic("there are six")
    for id in [later, earlier, most, confirmed, challenged] { bookmark(ann, id) }
    for id in [most, confirmed, challenged] { bookmark(bo, id) }
    skip_days(5)
    accept_post(ann, reply_with(ann, later, "At reception."))
    skip_days(30)
    confirm_answer(signed_in("ann"), confirmed)
    challenge_answer(signed_in("ann"), challenged)

    tab = signed_in("admin").open_tab("/")
    tab.click("Moderation 1")
    expect tab.texts(css(".stats dd")) == ["1", "0", "4", "1"]
    expect tab.texts(css("tbody td")).chunks(5).map(row => row.join(" | ")) == [
      "1 | Most | 2 | Mar 31, 2027 | bo",
      "2 | Earlier | 1 | Mar 31, 2027 | bo",
      "3 | Later | 1 | Apr 5, 2027 | ann",
      "4 | None | 0 | Mar 31, 2027 | bo",
    ]
  })
}

test "the challenge that has waited longest is first" with scenarios, test_tabs {
  play(() => {
    (ann, bo) = (joined("ann"), joined("bo"))
    (key, printer) = (answered(ann, bo), answered(ann, bo, "Which printer?"))
    skip_days(30)
    challenge_answer(signed_in("ann"), printer, "It was sold.")
    challenge_answer(signed_in("bo"), key, "The mat has gone.")
    tab = signed_in("admin").open_tab("/moderation")
    expect tab.texts(css(".open-challenge p")) == ["It was sold.", "The mat has gone."]
    tab.click("Settle Which printer?")
    expect tab.address() == "/questions/{printer}"
  })
}

test "ended answers leave the ranking for a list of their own, with the earliest date first"
    with scenarios, test_tabs {
  play(() => {
    _ = ended_rate()
    (ann, tab) = (signed_in("ann"), signed_in("mo").open_tab("/"))
    tab.click("Moderation 1")
    set_end_date(ann, answered(ann, ann, "Latest"), "2027-05-01")
    set_end_date(ann, answered(ann, ann, "Later"), "2027-04-30")
    skip_days(60)
    tab.close()

    later = signed_in("mo").open_tab("/")
    later.click("Moderation 3")
    expect later.texts(css(".stats dd")) == ["0", "3", "0", "0"]
    expect later.texts(css(".ended-answers tbody td")).chunks(3).map(row => row.join(" | ")) == [
      "Mileage rate? | Apr 6, 2027 | bo",
      "Later | Apr 30, 2027 | ann",
      "Latest | May 1, 2027 | ann",
    ]
  })
}

const ended_table = ".ended-answers"
const stale_table = ".ended-answers + section"

// Opens Moderation on a board that has that many ended answers, and as many stale ones.
fn open_with_each(count: Int) -> BrowserTab {
  ann = joined("ann")
  for number in 1..=count {
    set_end_date(ann, answered(ann, ann, "Ended {number}"), "2027-03-11")
    _ = answered(ann, ann, "Stale {number}")
  }

  skip_days(30)
  signed_in("admin").open_tab("/moderation")
}

test "ten ended answers and ten stale ones are all shown, with no buttons for pages"
    with scenarios, test_tabs {
  play(() => {
    tab = open_with_each(10)
    for section in [ended_table, stale_table] {
      expect tab.count(css("{section} tbody tr")) == 10
      expect tab.count(css("{section} button")) == tab.count(css("{section} table button"))
    }
  })
}

test "the ended answers and the stale ones each have their own pages of 25"
    with scenarios, test_tabs {
  play(() => {
    tab = open_with_each(26)
    for section in [ended_table, stale_table] {
      expect tab.count(css("{section} tbody tr")) == 25
      expect tab.count(css("{section} [aria-label='Next page']")) == 1
    }

    tab.click(css("{stale_table} [aria-label='Next page']"))
    expect tab.texts(css("{stale_table} tbody td"))
      == ["26", "Stale 26", "0", "Mar 31, 2027", "ann"]
    expect tab.texts(css("{ended_table} tbody a")) == List.filled_by(25, i => Text("Ended {i + 1}"))
  })
}

test "Moderation says when there's nothing to do, and is closed to members"
    with scenarios, test_tabs {
  play(() => {
    tab = invited("mo", :moderator).0.open_tab("/moderation")
    expect tab.texts(css(".empty"))
      == ["No challenges are waiting.", "No ended answers are waiting.", "Nothing has gone stale."]

    ann = joined("ann")
    expect not ann.open_tab("/").is_visible("Moderation")
    expect ann.send(Server.moderation.desk()) fails e and e.kind is :forbidden
  })
}
