// The fields of a question's form.
import editing { Draft }
import text_search
import widgets/combobox { MultiSelect, Option }
import ../../src/board
import ../../src/questions { Wording }
import ./layout { Field }

pub view QuestionFields(edit wording: Draft<Wording>) {
  <Field label="Question" value={edit @wording.title} required autofocus autocomplete="off"/>
  <div>
    <label>
      "Details"
      <textarea
        value={edit @wording.details}
        placeholder="What have you tried? This is optional."
      ></textarea>
    </label>
  </div>
  <TopicsField topics={edit @wording.topics}/>
}

// Offers the topics that are already in use, so that people don't coin three names for one.
view TopicsField(edit topics: Draft<questions.Topics>) {
  var typed = ""
  live in_use = Server.board.topics()
  live chosen = @topics.map(topic => as_option(topic.text()))
  live offered = (@in_use else [])
    .map(topic => as_option(topic.name))
    .filter(option => text_search.contains(option.label, @typed) and not @chosen.has(option))

  // MultiSelect's Enter takes its first option until an arrow is pressed, so that's what was typed.
  // It has no value, since the list would leave it out if it matched a topic that's been chosen.
  live as_typed = Option { value: "", label: @typed.trim() }

  <div class="stack topics-field">
    <label for="topics">"Topics"</label>
    <MultiSelect
      id="topics"
      form-part={edit @topics}
      placeholder="Up to three, such as expenses"
      allows_custom={true}
      chosen={@chosen}
      options={if @offered.is_empty() { [] } else { [@as_typed] + @offered }}
      on.search={@typed = value}
      on.change={
        @topics.clear()
        for topic in Set.of(value.map(option => copy option.label)) {
          if not topic.is_empty() { @topics.add().set(topic) }
        }
      }
    >
      view row(option) {
        if option.label.is_empty() {
          <span class="muted">"Type a topic, or choose one below"</span>
        } else if option.value.is_empty() {
          "Add “{option.label}”"
        } else {
          {option.label}
        }
      }
    </MultiSelect>
  </div>
}

fn as_option(topic: Str) -> Option { Option { value: topic, label: topic } }
