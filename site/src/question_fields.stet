// The fields of a question's form.
import editing { Draft }
import text_search
import widgets/combobox { MultiSelect, Option }
import ../../src/board
import ../../src/questions { Wording }
import ./layout { Field }

pub view QuestionFields(edit wording: Draft<Wording>) {
  <Field label="Question" value={edit @wording.title} required autofocus autocomplete="off"/>
  <div>
    <label>
      "Details"
      <textarea
        value={edit @wording.details}
        placeholder="What have you tried? This is optional."
      ></textarea>
    </label>
  </div>
  <TopicsField topics={edit @wording.topics}/>
}

// Offers the topics that are already in use, so that people don't coin three names for one.
view TopicsField(edit topics: Draft<questions.Topics>) {
  var typed = ""
  live in_use = Server.board.topics()
  live offered = (@in_use else []).filter(topic => text_search.contains(topic.name, @typed))

  <div class="stack topics-field">
    <label for="topics">"Topics"</label>
    <MultiSelect
      id="topics"
      form-part={edit @topics}
      placeholder="Up to three, such as expenses"
      allows_custom={true}
      chosen={@topics.map(topic => as_option(topic.text()))}
      options={@offered.map(topic => as_option(topic.name))}
      on.search={@typed = value}
      on.change={
        @topics.clear()
        for option in value { @topics.add().set(option.value) }
      }
    />
  </div>
}

fn as_option(topic: Str) -> Option { Option { value: topic, label: topic } }
