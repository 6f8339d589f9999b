// Changing a question's title or details once it has replies.
import server/scenarios
import ./account { joined }
import ./answers { answered }
import ./main { play }
import ./people { invited }
import ./questions { Wording, ask_about, reword }
import ./replies { reply_with }
import ./threads

test "an asker can't turn a reply into the answer to another question" with scenarios {
  play(() => {
    ann = joined("ann")
    id = ask_about(ann, "Can I expense a taxi?")
    _ = reply_with(joined("bo"), id, "Yes")
    expect reword(ann, id, Wording { title: "Can I expense a holiday?" }) fails e
      and e.kind is :forbidden
  })
}

test "a moderator can't do that without the history showing it" with scenarios {
  play(() => {
    (bo, (mo, _)) = (joined("bo"), invited("mo", :moderator))
    id = answered(joined("ann"), bo, "Can I expense a taxi?", "Yes")
    reword(mo, id, Wording { title: "Can I expense a car?" })
    expect bo.send(Server.threads.get(id)).history.map(it => copy it.person) == ["mo", "ann"]
  })
}
