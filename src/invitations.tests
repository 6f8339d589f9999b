// What becomes of an invitation when its sender is disabled or demoted.
import server/scenarios { anonymous, checkpoint, kill, start, wait }
import ./account
import ./helpers { id_of, invited, joined, mailed_code, race, signed_in }
import ./main { play }
import ./people
import ./reset
import ./roles { Role }

// Returns the code in the link.
fn send_invitation(sender: Str, name: Str, role: Role = :member) -> Text {
  (client, since) = (signed_in(sender), checkpoint())
  client.send(Server.people.invite(name, "{name}@example.com", role))
  mailed_code(name, since)
}

fn use_link(code: Str) {
  anonymous().send(Server.reset.set_password(code, "a-password"))
}

fn set_disabled(name: Str, is_disabled: Bool) {
  admin = signed_in("admin")
  admin.send(Server.people.set_disabled(id_of(admin, name), is_disabled))
}

fn set_role(name: Str, role: Role) {
  admin = signed_in("admin")
  admin.send(Server.people.set_role(id_of(admin, name), role))
}

fn names_in_people() -> List<Text> {
  signed_in("admin").send(Server.people.list()).map(it => copy it.name).sorted()
}

test "disabling someone withdraws the unused invitations that they sent last" with scenarios {
  play(() => {
    _ = (invited("ada", :admin), invited("mo", :moderator))
    zeds = send_invitation("ada", "zed", :admin)
    use_link(send_invitation("ada", "yan"))
    (_, xis) = (send_invitation("ada", "xi"), send_invitation("mo", "xi"))
    set_disabled("ada", true)
    set_disabled("ada", false)

    expect use_link(zeds) fails e and e.code == "bad-link"
    expect names_in_people() == ["Admin", "ada", "mo", "xi", "yan"]
    expect signed_in("yan").send(Server.account.my_name()) == "yan"
    expect use_link(xis) succeeds
  })
}

test "demoting someone after a restart withdraws their invitation, and frees its address"
    with scenarios {
  play(() => {
    _ = invited("mo", :moderator)
    wus = send_invitation("mo", "wu")
    kill()
    start([])
    set_role("mo", :member)
    expect use_link(wus) fails e and e.code == "bad-link"

    wu = if each(true, false) { invited("wu").0 } else { joined("wu") }
    expect wu.send(Server.account.my_name()) == "wu"
  })
}

test "a lost link that's been replaced is withdrawn too, and no other is sent" with scenarios {
  play(() => {
    _ = (invited("ada", :admin), send_invitation("ada", "zed", :admin))
    wait(11m)
    asked = checkpoint()
    anonymous().send(Server.reset.send_link("zed@example.com"))
    replacement = mailed_code("zed", asked)
    set_role("ada", :moderator)
    expect use_link(replacement) fails e and e.code == "bad-link"

    wait(11m)
    asked_again = checkpoint()
    anonymous().send(Server.reset.send_link("zed@example.com"))
    wait(1m)
    expect asked_again.outgoing_calls("MAIL zed@example.com").is_empty()
  })
}

test "an invitation is withdrawn even while its own account is disabled" with scenarios {
  play(() => {
    _ = (invited("ada", :admin), send_invitation("ada", "zed", :admin))
    for name in ["zed", "ada"] { set_disabled(name, true) }
    expect names_in_people() == ["Admin", "ada"]
  })
}

test "an invitation that's sent just as its sender is disabled or demoted doesn't last"
    with scenarios {
  play(() => {
    ((ada, id), admin) = (invited("ada", :admin), signed_in("admin"))
    ousting = each(Server.people.set_disabled(id, true), Server.people.set_role(id, :member))
    statuses = race([
      ada.new_call(Server.people.invite("zed", "zed@example.com", :admin)),
      admin.new_call(ousting),
    ])
    expect statuses[1] == 200 and names_in_people() == ["Admin", "ada"]
  })
}

// ## A plain model of which links work

table Sender | first_role: Role {
  ada        | :admin
  mo         | :moderator
}

type Guest = xi | yan

type Step =
  | invite(Sender, Guest)
  | promote(Guest, Role)
  | join(Guest)
  | give_role(Sender, Role)
  | disable_for_a_while(Sender)
  | crash

type Standing = unknown | invited_by(Sender) | joined

table may_invite(sender_role: Role, standing: Standing, guest_role: Role) -> Bool {
  :member    | _              | _                    => false
  _          | :joined        | _                    => false
  :moderator | :invited_by(_) | :moderator or :admin => false
  _          | _              | _                    => true
}

fn withdraw_from(edit standings: List<Standing>, sender: Sender) {
  for edit standing in standings {
    if standing == :invited_by(sender) { standing = :unknown }
  }
}

// Each guest starts with an invitation, and ends by trying their latest link.
fn play_steps(steps: [Step]) {
  for sender in Sender.all { _ = invited(sender.name, sender.first_role) }
  var sender_roles = Sender.all.map(it => it.first_role)
  var guest_roles = Guest.all.map(_ => Role.member)
  var standings = Guest.all.map(_ => Standing.unknown), codes = Guest.all.map(_ => Text(""))
  opening: [Step] = [:invite(:ada, :xi), :invite(:mo, :yan)]
  for step in opening + steps + Guest.all.map(it => Step.join(it)) {
    match step {
      :invite(sender, guest) => {
        if may_invite(sender_roles[Int(sender)], standings[Int(guest)], guest_roles[Int(guest)]) {
          codes[Int(guest)] = send_invitation(sender.name, guest.name)
          standings[Int(guest)] = :invited_by(sender)
          guest_roles[Int(guest)] = :member
        } else {
          expect send_invitation(sender.name, guest.name) fails _
        }
      }
      :promote(guest, role) => {
        if standings[Int(guest)] is :unknown { continue }
        set_role(guest.name, role)
        guest_roles[Int(guest)] = role
      }
      :join(guest) if standings[Int(guest)] is :invited_by(_) => {
        use_link(codes[Int(guest)])
        standings[Int(guest)] = :joined
      }
      :join(guest) => expect use_link(codes[Int(guest)]) fails e and e.code == "bad-link"
      :give_role(sender, role) => {
        set_role(sender.name, role)
        if Int(role) < Int(sender_roles[Int(sender)]) { withdraw_from(edit standings, sender) }
        sender_roles[Int(sender)] = role
      }
      :disable_for_a_while(sender) => {
        for is_disabled in [true, false] { set_disabled(sender.name, is_disabled) }
        withdraw_from(edit standings, sender)
      }
      :crash => {
        kill()
        start([])
      }
    }

    listed = names_in_people()
    for guest in Guest.all {
      expect listed.has(guest.name) == (standings[Int(guest)] is not :unknown)
    }
  }
}

type Steps = List<Step> where it.size <= 10

test "an invitation works just until its last sender is disabled or demoted" (steps: Steps)
    with scenarios {
  set_time_limit(5m)
  play(() => play_steps(steps))
}
