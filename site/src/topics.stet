// The links to a question's topics, and the list of them all.
import ../../src/board { TopicCount }

pub view TopicLinks(topics: List<Text>) {
  for topic in topics {
    " · "
    <a class="topic" href="/?topic={topic}">"#{topic}"</a>
  }
}

const max_offered = 24

// Offers the most used topics. Pressing the topic that's chosen clears it.
pub view TopicPicker(topics: List<TopicCount>, chosen: Str, on.choose: Text) {
  <div class="topic-picker" role="group" aria-label="Topics">
    for position, topic in topics if position < max_offered or topic.name == chosen {
      is_chosen = topic.name == chosen
      <button
        class="small"
        aria-pressed={is_chosen}
        on.click={on.choose(if is_chosen { "" } else { topic.name })}
      >
        "{topic.name} " <span class="muted">{topic.question_count}</span>
      </button>
    }
  </div>
}
