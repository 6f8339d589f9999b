// An answer's life, as a question's screen shows it. Each scene starts on March 1, 2027.
import test_tabs { BrowserTab, css }
import server/scenarios
import ./account { joined, signed_in }
import ./answers { answered, skip_days }
import ./main { play }
import ./questions { ask_about }
import ./replies { reply_with }

with scenarios, test_tabs

pub fn open_question(name: Str, id: Str) -> BrowserTab {
  signed_in(name).open_tab("/questions/{id}")
}

// The answer's badge, its date and its step on the ladder.
fn label_on(tab: BrowserTab) -> List<Text> {
  tab.texts(css(".answer .status-badge, .stamp, .ladder [aria-current]"))
}

test "an accepted reply counts down its month, and then goes stale" {
  play(() => {
    id = ask_about(joined("ann"), "Where's the key?")
    _ = reply_with(joined("bo"), id, "Under the mat.")
    tab = open_question("ann", id)
    expect tab.is_visible("No answer yet")
    tab.click("Accept as the answer: bo's reply")
    expect label_on(tab) == ["Fresh", "Best before Mar 31, 2027", "1 mo"]
    expect tab.texts(css(".answer .writing, .answer strong")) == ["Under the mat.", "bo"]
    expect tab.is_visible("Accepted by ann on Mar 1, 2027") and tab.count(css(".reply")) == 0

    skip_days(21)
    tab.reload()
    expect tab.is_visible("9 of 30 days left. A confirmation after that earns it 2 months.")
    expect tab.attribute(css(".time-left > div"), "style") is some(style) and style.contains("30%")

    skip_days(9)
    expect label_on(open_question("bo", id)) == ["Stale", "Stale since Mar 31, 2027", "1 mo"]
  })
}

test "an asker replaces an answer, which stays among the replies" {
  play(() => {
    id = answered(joined("ann"), joined("bo"))
    skip_days(10)
    _ = reply_with(joined("cy"), id, "At reception.")
    expect not open_question("cy", id).is_visible("Accept instead: cy's reply")

    tab = open_question("ann", id)
    tab.click("Accept instead: cy's reply")
    tab.click("Replace")
    expect label_on(tab) == ["Fresh", "Best before Apr 10, 2027", "1 mo"]
    expect tab.texts(css(".answer .writing")) == ["At reception."]
    expect tab.texts(css(".reply .badge, .reply .writing")) == ["Former answer", "Under the mat."]
  })
}
