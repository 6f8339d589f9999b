// Challenging an answer while it's fresh, and withdrawing a challenge. Each scene starts on March
// 1, 2027.
import calls { Seen }
import test_tabs { css }
import server/scenarios
import ./answers
import ./helpers {
  accept_post, answer_to, challenge_answer, confirm_answer, fresh_rate, label_on, open_question,
  race, reply_with, rule_on, signed_in, skip_days, tabs_with, to_do_for, withdraw_challenge,
}
import ./main { play }
import ./moderation
import ./threads

with scenarios, test_tabs

test "a challenge reopens a fresh answer, whose lifespan keeps running until it's kept" {
  play(() => {
    id = fresh_rate()
    skip_days(10)
    cy = open_question("cy", id)
    cy.click("Something has changed")
    cy.type("What has changed?", "It's 50p now.")
    cy.click("Reopen the question")
    expect label_on(cy) == ["Reopened", "Challenged Mar 11, 2027", "1 mo"]
    cy.visit("/")
    expect cy.texts(css(".freshness small")) == ["Challenged Mar 11, 2027"]
    expect tabs_with(id) == [:everything, :open]
    expect to_do_for("bo") == ["Your answer was challenged", "Mileage rate?"]
    expect accept_post(signed_in("ann"), reply_with(signed_in("cy"), id, "50p")) fails e
      and e.message.contains("a moderator has to decide")

    skip_days(5)
    mo = signed_in("mo").open_tab("/moderation")
    mo.click("Settle Mileage rate?")
    mo.click("Keep the answer")
    expect label_on(mo) == ["Fresh", "Best before Mar 31, 2027", "1 mo"]
    expect answer_to(signed_in("cy"), id).days_left == 15
    expect confirm_answer(signed_in("cy"), id) fails e and e.message.contains("already fresh")
  })
}

test "an answer that's kept after its lifespan has run out has been stale since then" {
  play(() => {
    id = fresh_rate()
    skip_days(10)
    challenge_answer(signed_in("cy"), id)
    skip_days(25)
    rule_on(signed_in("mo"), id, :keep)
    expect label_on(open_question("cy", id)) == ["Stale", "Stale since Mar 31, 2027", "1 mo"]
  })
}

test "only its challenger can withdraw a challenge" {
  play(() => {
    id = fresh_rate()
    skip_days(10)
    challenge_answer(signed_in("cy"), id, "It's 50p now.")
    for name in ["ann", "bo", "mo"] {
      expect not open_question(name, id).is_visible("Withdraw my challenge")
      expect withdraw_challenge(signed_in(name), id) fails e and e.kind is :forbidden
    }

    skip_days(2)
    cy = open_question("cy", id)
    cy.click("Withdraw my challenge")
    expect label_on(cy) == ["Fresh", "Best before Mar 31, 2027", "1 mo"]
    expect cy.name_of(css(".time-left")) == "18 of 30 days left"
    expect cy.texts(css(".history p, .history small")) == [
      "cy withdrew their challenge", "Mar 13, 2027",
      "cy challenged it: “It's 50p now.”", "Mar 11, 2027",
      "ann accepted bo's reply", "Mar 1, 2027",
    ]
  })
}

test "of a withdrawal and a retirement at once, just one is saved" {
  play(() => {
    id = fresh_rate()
    (cy, mo) = (signed_in("cy"), signed_in("mo"))
    challenge_answer(cy, id)
    seen = Seen.of(answer_to(cy, id).version)
    statuses = race([
      cy.new_call(Server.answers.withdraw(seen)),
      mo.new_call(Server.moderation.settle(seen, :retire)),
    ])
    thread = cy.send(Server.threads.get(id))
    expect thread.history.size == 3
    expect (statuses, thread.answer?.status) is ([200, 403], some(:fresh)) | ([403, 200], none)
  })
}
