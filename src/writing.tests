// What people have written, as each screen and list shows it.
import calls { Seen }
import test_tabs { css }
import server/scenarios { wait }
import ./answers
import ./helpers {
  answer_to, answered, ask_about, challenge_answer, joined, namesake_of, open_question, reply_with,
  reword, signed_in, skip_days,
}
import ./main { play }
import ./questions { Wording }
import ./replies

with scenarios, test_tabs

test "a reply's links work and its code can be copied, but its HTML is just text" {
  play(() => {
    ann = joined("ann")
    id = ask_about(ann, "How do I connect?")
    _ = reply_with(ann, id, "<b>See</b> https://wiki.example/vpn?os=mac.\n```sh\nvpn up\n```")
    tab = ann.open_tab("/questions/{id}")
    expect tab.texts(css(".reply p")) == ["<b>See</b> https://wiki.example/vpn?os=mac."]
    expect tab.attribute(css(".reply p a"), "href") == "https://wiki.example/vpn?os=mac"
    tab.click(css(".writing button"))
    expect tab.copied() == "vpn up"
  })
}

test "a backtick that marks no code is on the answer's screen, and in every list" {
  (text, shown) = each(
    ("The wifi password is k7`Qp2", "The wifi password is k7`Qp2"),
    ("The password is k7``Qp2", "The password is k7``Qp2"),
    (
      "Press Ctrl+` to open it.\n\nPress Ctrl+` again to close it.",
      "Press Ctrl+` to open it. Press Ctrl+` again to close it.",
    ),
    ("A code block begins with\n```", "A code block begins with ```"),
  )
  play(() => {
    ann = joined("ann")
    id = answered(ann, joined("bo"), "Keys", text)
    tab = ann.open_tab("/questions/{id}")
    expect tab.texts(css(".answer .writing")) == [shown]
    expect tab.count(css(".answer code")) == 0
    tab.visit("/")
    expect tab.texts(css(".excerpt")) == [shown]
    tab.visit("/ask")
    tab.type("Question", "Keys")
    wait(1s)
    expect tab.texts(css(".similar p")) == [shown]

    tab.close()
    skip_days(31)
    expect signed_in("ann").open_tab("/for-you").texts(css(".to-do .excerpt")) == [shown]
  })
}

test "backticks that close on their line mark code, and a list leaves them out" {
  (text, code, listed) = each(
    ("Run `ls` now", "ls", "Run ls now"),
    ("```ls -l```", "ls -l", "ls -l"),
    ("It's ``k7`Qp2``", "k7`Qp2", "It's k7`Qp2"),
  )
  play(() => {
    ann = joined("ann")
    tab = ann.open_tab("/questions/{answered(ann, joined("bo"), "Keys", text)}")
    expect tab.texts(css(".answer .writing")) == [listed]
    expect tab.texts(css(".answer code")) == [code]
    tab.visit("/")
    expect tab.texts(css(".excerpt")) == [listed]
  })
}

test "a code block looks the same with a space before its language" {
  gap = each("", " ")
  play(() => {
    ann = joined("ann")
    text = "Run:\n```{gap}sh\nmake clean\n```\nThen see https://example.com/help"
    tab = ann.open_tab("/questions/{answered(ann, joined("bo"), "Keys", text)}")
    expect tab.texts(css(".answer .writing p")) == ["Run:", "Then see https://example.com/help"]
    expect tab.attribute(css(".answer .writing a"), "href") == "https://example.com/help"
    expect tab.texts(css(".answer .viewer-title, .answer pre")) == ["sh", "make clean"]
    tab.click("Copy code")
    expect tab.copied() == "make clean"
    tab.visit("/")
    expect tab.texts(css(".excerpt")) == ["Run: make clean Then see https://example.com/help"]
  })
}

test "any one word after an opening fence is shown above the code, and left out of a list" {
  play(() => {
    ann = joined("ann")
    tab = ann.open_tab("/questions/{answered(ann, joined("bo"), "Keys", "```sudo\nreboot\n```")}")
    expect tab.texts(css(".answer .viewer-title, .answer pre")) == ["sudo", "reboot"]
    tab.visit("/")
    expect tab.texts(css(".excerpt")) == ["reboot"]
  })
}

// ## One person's floods. test/crowded_question.py times some of these in a real browser.

// Chromium draws this many elements in a few seconds.
const most_elements = 25_000

test "whatever one person's replies hold, they have all their words, in few enough elements" {
  set_time_limit(120s)
  unit: Text = each(
    "```\nQ\n```\nZ\n",
    "`Q` ",
    "http://Q Z ",
    "```\n{"Q\n".repeat(90)}```\n",
    "```js\n{"Q+1+1+1+1+1+1\n".repeat(12)}```\n",
  )
  (count, size) = each((100, 5_000), (100, 2_500), (100, 190), (3, 5_000))
  text: Text = unit.repeat(size / unit.size)
  play(() => {
    bo = joined("bo")
    id = ask_about(bo, "Keys")
    for _ in 0..count { bo.send(Server.replies.post(id, text)) }
    tab = bo.open_tab("/questions/{id}")
    expect tab.count(css(".writing *")) <= most_elements
    expect tab.texts(css(".writing")).map(it => capitals_in(it))
      == List.filled(count, capitals_in(text))
  })
}

fn capitals_in(text: Str) -> List<u8> { text.bytes.filter(byte => byte is 'Q' | 'Z') }

test "a reply with ten code blocks, ten links and twenty bits of code keeps them amid a flood" {
  set_time_limit(120s)
  code: Text = "echo '{"long ".repeat(60)}'\n  done"
  how_to: Text = "Run `a` or `b`, as http://a says.\n```sh\n{code}\n```\n".repeat(10)
  (flood, has_colors) = each(("```\na\n```\nb\n".repeat(416), true), (copy how_to, false))
  play(() => {
    bo = joined("bo")
    id = ask_about(bo, "Keys")
    bo.send(Server.replies.post(id, how_to))
    for _ in 0..9 { bo.send(Server.replies.post(id, flood)) }
    tab = bo.open_tab("/questions/{id}")
    first = ".reply:first-of-type"
    expect tab.count(css("{first} pre")) == 10 and tab.count(css("{first} p a")) == 10
    expect tab.count(css("{first} p code")) == 20
    expect tab.count(css("{first} .color-string")) == if has_colors { 10 } else { 0 }
    tab.click(css("{first} .writing > :last-child button"))
    expect tab.copied() == code
  })
}

test "two people with the same name share one allowance, which can be used to the full" {
  set_time_limit(120s)
  bits: Text = "`a` ".repeat(1_000)
  play(() => {
    (ann, bo) = (joined("ann"), joined("bo"))
    id = ask_about(ann, "Keys")
    for _ in 0..20 { bo.send(Server.replies.post(id, bits)) }
    _ = reply_with(ann, id, "http://a")
    tab = open_question("ann", id)
    expect tab.count(css(".reply code")) == 20_000 and tab.count(css(".reply p a")) == 1

    _ = reply_with(namesake_of("bo"), id, "http://a")
    tab.reload()
    expect tab.texts(css(".reply .writing"))[..20] == List.filled(20, Text(bits.trim()))
    expect tab.texts(css(".reply p a")) == ["http://a", "http://a"]
  })
}

test "a flood of challenges or of earlier details is shown as typed" {
  set_time_limit(120s)
  text: Text = "```\nQ\n```\nZ\n".repeat(83)
  play(() => {
    (bo, admin) = (joined("bo"), signed_in("admin"))
    id = bo.send(Server.questions.ask(Wording { title: "Keys", details: text }))
    _ = reply_with(bo, id, "Anyone?")
    for number in 0..20 {
      challenge_answer(bo, answered(bo, bo), text)
      reword(admin, id, Wording { title: "Keys {number}", details: text })
    }

    tab = admin.open_tab("/moderation")
    expect tab.texts(css(".writing > p")) == List.filled(20, text.trim().replace("\n", " "))
    tab.visit("/questions/{id}")
    for number in 1..=20 { tab.click(css(".history li:nth-child({number}) summary")) }
    expect tab.texts(css(".history .writing > p"))
      == List.filled(20, text.trim().replace("\n", " "))
  })
}

test "a flood of challenges outside ASCII is all in the history, to be laid out as it's reached" {
  (count, deferred) = each((5, 0), (6, 6))
  play(() => {
    bo = joined("bo")
    id = answered(bo, bo)
    for _ in 0..count {
      challenge_answer(bo, id, "א".repeat(1_000))
      bo.send(Server.answers.withdraw(Seen.of(answer_to(bo, id).version)))
    }

    tab = bo.open_tab("/questions/{id}")
    expect tab.count(css(".history p", text: "bo challenged it: “{"א".repeat(1_000)}”")) == count
    expect tab.count(css(".history .is-deferred")) == deferred
  })
}
