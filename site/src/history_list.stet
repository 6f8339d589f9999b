// What has happened to a question and its answers, with the newest first.
import locale
import ../../share/happening { Happening }
import ../../share/status { Status }
import ../../src/threads { ShownEvent }
import ./writing { Writing }

pub view HistoryList(events: List<ShownEvent>) {
  <h2>"History"</h2>
  <ol class="history">
    for entry in events {
      <li class="is-{color_of(entry.happening).name}">
        <p>"{entry.person} {describe(entry)}"</p>
        if entry.happening is :reworded(_, details) { <EarlierDetails text={details}/> }
        <small class="muted">{locale.moment_date(entry.happened_at)}</small>
      </li>
    }
  </ol>
}

view EarlierDetails(text: Str) {
  if text.is_blank() {
    <p class="muted">"It had no details."</p>
  } else {
    <details><summary>"Earlier details"</summary><Writing text={text}/></details>
  }
}

fn describe(entry: ShownEvent) -> Text {
  ShownEvent { happening, author, .. } = entry
  whose: Text = if entry.is_by_author { "their own" } else { "{author}'s" }
  match happening {
    :accepted => "accepted {whose} reply"
    :replaced => "replaced the answer with {whose} reply"
    :confirmed(lifespan) => "confirmed it for {lifespan.label}"
    :challenged(what_changed) => "challenged it: “{what_changed}”"
    :kept => "settled the challenge, and kept {author}'s answer"
    :retired => "settled the challenge, and retired {author}'s answer"
    :reworded(title, _) => "reworded the question, which was: “{title}”"
  }
}

// Each entry's dot has the color of a status.
table color_of(happening: Happening) -> Status {
  :accepted or :replaced or :confirmed(_) => :fresh
  :challenged(_)                          => :reopened
  :kept                                   => :stale
  :retired or :reworded(_, _)             => :open
}
