// The fields of a question's form.
import editing { Draft }
import text_search
import widgets/combobox { MultiSelect, Option }
import ../../src/board
import ../../src/questions { Wording }
import ./layout { Field }

pub view QuestionFields(edit wording: Draft<Wording>) {
  <Field label="Question" value={edit @wording.title} required autofocus autocomplete="off"/>
  <div>
    <label>
      "Details"
      <textarea
        value={edit @wording.details}
        placeholder="What have you tried? This is optional."
      ></textarea>
    </label>
  </div>
  <TopicsField topics={edit @wording.topics}/>
}

// Offers the topics that are already in use, so that people don't coin three names for one.
view TopicsField(edit topics: Draft<questions.Topics>) {
  var typed = ""
  live in_use = Server.board.topics()
  live chosen = @topics.map(topic => TopicRow.topic(topic.text()).option())
  live offered = (@in_use else [])
    .map(topic => TopicRow.topic(topic.name).option())
    .filter(option => text_search.contains(option.label, @typed) and not @chosen.has(option))

  // MultiSelect's Enter takes its first option until an arrow is pressed, so that's what was typed.
  live first_row: TopicRow = if @typed.trim().is_empty() { :hint } else { :typed(@typed.trim()) }

  <div class="stack topics-field">
    <label for="topics">"Topics"</label>
    <MultiSelect
      id="topics"
      form-part={edit @topics}
      placeholder="Up to three, such as expenses"
      allows_custom={true}
      chosen={@chosen}
      options={if @offered.is_empty() { [] } else { [@first_row.option()] + @offered }}
      on.search={@typed = value}
      on.change={
        @topics.clear()
        for topic in Set.of(value.filter_map(option => TopicRow.of_option(option).topic_to_add())) {
          @topics.add().set(topic)
        }
      }
    >
      view row(option) {
        match TopicRow.of_option(option) {
          :hint => <span class="muted">"Type a topic, or choose one below"</span>
          :typed(text) => "Add “{text}”"
          :topic(name) => "{name}"
        }
      }
    </MultiSelect>
  </div>
}

type TopicRow = hint | typed(text: Text) | topic(name: Text)

fn TopicRow.topic_to_add(self) -> Text? {
  match self {
    :hint => none
    :typed(text) | :topic(text) => text
  }
}

// MultiSelect only takes Options, so a row has to be spelled as two strings. What was typed has no
// value, since the list would leave it out if it matched a topic that's been chosen.
fn TopicRow.option(self) -> Option {
  match self {
    :hint => Option { value: "", label: "" }
    :typed(text) => Option { value: "", label: text }
    :topic(name) => Option { value: name, label: name }
  }
}

fn TopicRow.of_option(option: Option) -> TopicRow {
  if option.label.is_empty() { return :hint }
  if option.value.is_empty() { :typed(option.label) } else { :topic(option.label) }
}
