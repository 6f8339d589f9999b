// What becomes of an invitation when its sender is disabled or demoted.
import server/scenarios { anonymous, checkpoint, kill, start }
import ./account { joined, mailed_code, signed_in }
import ./main { play }
import ./people { id_of, invited }
import ./reset
import ./roles { Role }

// Returns the code in the link.
fn send_invitation(sender: Str, name: Str, role: Role = :member) -> Text {
  (client, since) = (signed_in(sender), checkpoint())
  client.send(Server.people.invite(name, "{name}@example.com", role))
  mailed_code(name, since)
}

fn use_link(code: Str) {
  anonymous().send(Server.reset.set_password(code, "a-password"))
}

fn set_disabled(name: Str, is_disabled: Bool) {
  admin = signed_in("admin")
  admin.send(Server.people.set_disabled(id_of(admin, name), is_disabled))
}

fn set_role(name: Str, role: Role) {
  admin = signed_in("admin")
  admin.send(Server.people.set_role(id_of(admin, name), role))
}

fn names_in_people() -> List<Text> {
  signed_in("admin").send(Server.people.list()).map(it => copy it.name).sorted()
}

test "disabling someone withdraws the unused invitations that they sent last" with scenarios {
  play(() => {
    _ = (invited("ada", :admin), invited("mo", :moderator))
    zeds = send_invitation("ada", "zed", :admin)
    use_link(send_invitation("ada", "yan"))
    (_, xis) = (send_invitation("ada", "xi"), send_invitation("mo", "xi"))
    set_disabled("ada", true)
    set_disabled("ada", false)

    expect use_link(zeds) fails e and e.code == "bad-link"
    expect names_in_people() == ["Admin", "ada", "mo", "xi", "yan"]
    expect signed_in("yan").send(Server.account.my_name()) == "yan"
    expect use_link(xis) succeeds
  })
}

test "so does demoting them after a restart, which frees the address" with scenarios {
  play(() => {
    _ = invited("mo", :moderator)
    wus = send_invitation("mo", "wu")
    kill()
    start([])
    set_role("mo", :member)
    expect use_link(wus) fails e and e.code == "bad-link"

    wu = if each(true, false) { invited("wu").0 } else { joined("wu") }
    expect wu.send(Server.account.my_name()) == "wu"
  })
}
