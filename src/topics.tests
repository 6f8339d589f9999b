// Choosing a question's topics.
import test_tabs { BrowserTab, css, role }
import server/scenarios
import ./helpers { ask_about, joined, open_editor }
import ./main { play }
import ./questions { Wording }

with scenarios, test_tabs

type Form = asking | editing

// Opens a form that has a title and no topics, on a board where those in `in_use` have been used.
fn open_form(form: Form, in_use: [Text]) -> BrowserTab {
  ann = joined("ann")
  for topic in in_use {
    _ = ann.send(Server.questions.ask(Wording { title: "Earlier", topics: [topic] }))
  }

  if form is :asking {
    tab = ann.open_tab("/ask")
    tab.type("Question", "Which laptop?")
    return tab
  }

  tab = ann.open_tab("/questions/{ask_about(ann, "Which laptop?")}")
  open_editor(tab)
  tab
}

// Sends the form, and returns the topics that the question was given.
fn send_form(tab: BrowserTab, form: Form) -> List<Text> {
  tab.press_in(if form is :asking { "Post question" } else { "Save" }, "enter")
  expect tab.texts(css("h1")) == ["Which laptop?"]
  tab.texts(css(".topic"))
}

test "topics are counted however they're spelled, and narrow the list" {
  play(() => {
    ann = joined("ann")
    _ = ann.send(Server.questions.ask(Wording { title: "Which printer?", topics: ["Office"] }))
    _ = ann.send(Server.questions.ask(Wording { title: "Which laptop?", topics: ["it"] }))
    tab = ann.open_tab("/ask")
    tab.type("Question", "Where's the key?")
    tab.paste("Topics", "#OFFICE, R&D, keys, doors,")
    tab.click("Post question")
    expect tab.is_visible("Choose up to three topics, of up to 24 characters each.")
    tab.click(css(".chip:nth-child(4) .chip-remove"))
    tab.click("Post question")

    tab.click("#r&d")
    expect tab.texts(css(".questions h3")) == ["Where's the key?"]
    expect tab.texts(css(".topic-picker button")) == ["office 2", "it 1", "keys 1", "r&d 1"]
    tab.click("office 2")
    expect tab.texts(css(".questions h3")) == ["Where's the key?", "Which printer?"]
    tab.click("office 2")
    expect tab.count(css(".questions h3")) == 3
  })
}

test "Enter takes the topic that was typed, whether or not it's in use" {
  (form, typed, other) = (each(Form.asking, :editing), each("it", "IT"), each("it", "travel"))
  play(() => {
    tab = open_form(form, ["facilities", other])
    tab.type("Topics", typed)
    expect tab.is_visible(role(:option, "facilities"))
    tab.press("enter")
    expect send_form(tab, form) == ["#it"]
  })
}

test "a suggested topic is chosen by a click, or by the arrows and Enter" {
  (form, is_clicked) = (each(Form.asking, :editing), each(true, false))
  play(() => {
    tab = open_form(form, ["facilities", "it"])
    tab.type("Topics", "fac")
    if is_clicked {
      tab.click(role(:option, "facilities"))
    } else {
      tab.press("down")
      tab.press("enter")
    }

    expect send_form(tab, form) == ["#facilities"]
  })
}

type Ending =
  | enter
  | comma
  | tab
  | click
  | arrow_and_enter
  | arrow_and_more_typing
  | escape_and_enter

// Returns the topic that the person meant.
fn enter_topic(tab: BrowserTab, typed: Str, ending: Ending) -> Text {
  tab.type("Topics", typed)
  first_offered = tab.texts(role(:option))[1]  // The first is what was typed.
  if ending is :click { tab.click(role(:option, first_offered)) }
  keys: List<Text> = match ending {
    :enter => ["enter"]
    :comma => [","]
    :tab => ["tab"]
    :click => []
    :arrow_and_enter => ["down", "enter"]
    :arrow_and_more_typing => ["down", "i", "enter"]
    :escape_and_enter => ["down", "escape", "enter"]
  }

  for key in keys { tab.press(key) }
  match ending {
    :click | :arrow_and_enter => first_offered
    :arrow_and_more_typing => "{typed.lower_ascii()}i"
    else => typed.lower_ascii()
  }
}

test "a question gets just the topics that were typed or chosen" {
  (first, second) = (each(Ending.all), each(Ending.all))
  play(() => {
    tab = open_form(:asking, ["facilities", "it", "security", "travel"])
    meant = [enter_topic(tab, "IT", first), enter_topic(tab, "e", second)]
    expect send_form(tab, :asking) == meant.map(topic => Text("#{topic}"))
  })
}

test "Enter in an empty field adds no topic" {
  form = each(Form.asking, :editing)
  play(() => {
    tab = open_form(form, ["facilities"])
    tab.type("Topics", "f")
    tab.press("backspace")
    expect tab.is_visible(role(:option, "facilities"))
    tab.press("enter")
    expect tab.count(css(".chip, .topic")) == 0
  })
}

test "Enter takes no suggestion after a topic that's typed again, pasted or corrected" {
  play(() => {
    tab = open_form(:asking, ["facilities", "it", "security"])
    for _ in 0..2 {
      tab.type("Topics", "it")
      tab.press("enter")
    }

    expect tab.texts(css(".chip")) == ["it ×"]
    tab.paste("Topics", "ties")
    tab.press("enter")
    tab.click("ties")
    tab.press("enter")
    expect tab.texts(css(".chip")) == ["it ×", "ties ×"]
    tab.click("ties")
    tab.press("backspace")
    tab.type("Topics", "tie")
    tab.press("enter")
    expect send_form(tab, :asking) == ["#it", "#tie"]
  })
}
