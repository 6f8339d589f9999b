// Choosing a question's topics.
import test_tabs { BrowserTab, css, role }
import server/scenarios
import ./account { joined }
import ./main { play }
import ./questions { Wording, ask_about, open_editor }

with scenarios, test_tabs

type Form = asking | editing

// Opens a form that has a title and no topics, on a board where those in `in_use` have been used.
fn open_form(form: Form, in_use: [Text]) -> BrowserTab {
  ann = joined("ann")
  for topic in in_use {
    _ = ann.send(Server.questions.ask(Wording { title: "Earlier", topics: [topic] }))
  }

  if form is :asking {
    tab = ann.open_tab("/ask")
    tab.type("Question", "Which laptop?")
    return tab
  }

  tab = ann.open_tab("/questions/{ask_about(ann, "Which laptop?")}")
  open_editor(tab)
  tab
}

// Sends the form, and returns the topics that the question was given.
fn send_form(tab: BrowserTab, form: Form) -> List<Text> {
  tab.click(if form is :asking { "Post question" } else { "Save" })
  expect tab.texts(css("h1")) == ["Which laptop?"]
  tab.texts(css(".topic"))
}

test "Enter takes the topic that was typed, whether or not it's in use" {
  (form, typed, other) = (each(Form.asking, :editing), each("it", "IT"), each("it", "travel"))
  play(() => {
    tab = open_form(form, ["facilities", other])
    tab.type("Topics", typed)
    expect tab.is_visible(role(:option, "facilities"))
    tab.press("enter")
    expect send_form(tab, form) == ["#it"]
  })
}

test "a suggested topic is chosen by a click, or by the arrows and Enter" {
  (form, is_clicked) = (each(Form.asking, :editing), each(true, false))
  play(() => {
    tab = open_form(form, ["facilities", "it"])
    tab.type("Topics", "fac")
    if is_clicked {
      tab.click(role(:option, "facilities"))
    } else {
      tab.press("down")
      tab.press("enter")
    }

    expect send_form(tab, form) == ["#facilities"]
  })
}
