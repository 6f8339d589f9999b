import test_tabs { open_tab }
import server/scenarios { anonymous, checkpoint, wait }
import ./helpers { invited, joined, mailed_code, post_join, sign_in_by_form }
import ./main { play, play_with }
import ./reset

test "signing in takes the right password, which its owner can change" with scenarios, test_tabs {
  play(() => {
    (_, tab) = (joined("ann"), open_tab("/"))
    sign_in_by_form(tab, "ann", "a-wrong-one")
    expect tab.is_visible("Those details don't match an account.")
    sign_in_by_form(tab, "ann", "a-password")
    tab.visit("/account")
    tab.type("Current password", "a-password")
    tab.type("New password", "another-password")
    tab.click("Change password")
    expect tab.is_visible("Your password has been changed.")
  })
}

test "nobody joins without the code that was mailed to their address" with scenarios {
  play(() => {
    since = checkpoint()
    _ = post_join("ann", none)
    code = if anyone_may_join { mailed_code("ann", since) } else { "" }
    refusal = if anyone_may_join { "That code is wrong" } else { "You need an invitation" }
    expect post_join("bo", code).contains(refusal)
    expect anonymous().send(Server.account.sign_in("bo@example.com", "a-password")) fails _
  })
}

test "only someone with a work address can join uninvited" with scenarios {
  play(() => {
    for email in ["mal@elsewhere.com", "mal@notexample.com", "mal@example.com.evil.org", "mal"] {
      expect anonymous().send(Server.account.join("Mal", email, "a-password", none)) fails e
        and e.message == "Use your work address, or ask a moderator to invite you."
    }

    anonymous().send(Server.account.join("Ann", "Ann@Example.COM", "a-password", none))
  })
}

const plus_refusal = "Use your plain address, with no + in it, or ask a moderator to invite you."

test "Bo can't join again as bo+2, and the refusal doesn't tell that he has an account"
    with scenarios {
  work_domain: List<Str> = if each(true, false) { ["WORK_DOMAIN=example.com"] } else { [] }
  play_with(work_domain, () => {
    (_, since) = (joined("bo"), checkpoint())
    for email in ["bo+2@example.com", "nobody+2@example.com", "+@example.com", "bo+@else.com"] {
      expect anonymous().send(Server.account.join("Cy", email, "a-password", none)) fails e
        and e.message == plus_refusal
    }

    wait(1m)
    expect since.outgoing_calls("MAIL").is_empty()
  })
}

test "an address with a + can be invited, and can then sign in and reset its password"
    with scenarios {
  play(() => {
    ((desk, _), since) = (invited("help+desk"), checkpoint())
    expect desk.send(Server.account.my_name()) == "help+desk"
    anonymous().send(Server.reset.send_link("help+desk@example.com"))
    anonymous().send(Server.reset.set_password(mailed_code("help+desk", since), "another-password"))
    anonymous().send(Server.account.sign_in("help+desk@example.com", "another-password"))
  })
}
