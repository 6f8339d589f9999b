// What has happened to a question and its answers, with the newest first.
import locale
import ../../share/happening { Happening }
import ../../share/status { Status }
import ../../src/threads { ShownEvent }
import ./rendering { Rendering, Written, renderings_of }
import ./writing { Writing }

pub view HistoryList(events: List<ShownEvent>, title: Str) {
  live renderings = renderings_of(events.map(quoted_in))

  <h2>"History"</h2>
  <ol class="history">
    for position, entry in events {
      rendering = @renderings[position]
      <li class="is-{color_of(entry.happening).name}">
        <p class.is-deferred={rendering.is_deferred and entry.happening is :challenged(_)}>
          "{entry.person} {describe(entry, events[..position], title)}"
        </p>
        if earlier_details(entry) is some(details) {
          <EarlierDetails text={details} rendering={rendering}/>
        }
        <small class="muted">{locale.moment_date(entry.happened_at)}</small>
      </li>
    }
  </ol>
}

// An entry that quotes nothing gets an empty text, which weighs nothing.
fn quoted_in(entry: ShownEvent) -> Written {
  match entry.happening {
    :challenged(text) => Written { allowance: :person(entry.person), text }
    else => Written { allowance: :earlier_details, text: earlier_details(entry) else "" }
  }
}

fn earlier_details(entry: ShownEvent) -> Str? {
  match entry.happening {
    :reworded(_, details) | :retitled(_, details) | :details_reworded(details) => details
    else => none
  }
}

view EarlierDetails(text: Str, rendering: Rendering) {
  if text.is_blank() {
    <p class="muted">"It had no details."</p>
  } else {
    <details>
      <summary>"Earlier details"</summary><Writing text={text} rendering={rendering}/>
    </details>
  }
}

// A `:reworded` entry doesn't say whether the title changed, so that goes by what came after it.
fn describe(entry: ShownEvent, newer: [ShownEvent], title_now: Str) -> Text {
  ShownEvent { happening, author, .. } = entry
  whose: Text = if entry.is_by_author { "their own" } else { "{author}'s" }
  match happening {
    :accepted => "accepted {whose} reply"
    :replaced => "replaced the answer with {whose} reply"
    :confirmed(lifespan) => "confirmed it for {lifespan.label}"
    :challenged(what_changed) => "challenged it: “{what_changed}”"
    :withdrew => "withdrew their challenge"
    :kept => "settled the challenge, and kept {author}'s answer"
    :retired => "settled the challenge, and retired {author}'s answer"
    :retired_ended => "retired {author}'s answer, which had ended"
    :end_date_set(day) => "set the end date to {locale.date(day)}"
    :end_date_moved(day) => "moved the end date to {locale.date(day)}"
    :end_date_removed => "removed the end date"
    :details_reworded(_) => only_details
    :reworded(title, _) if title == title_before(newer, title_now) => only_details
    :reworded(title, _) | :retitled(title, _) => "reworded the question, which was: “{title}”"
  }
}

const only_details = "reworded the question's details"

// What the title was before all of `events`, as far as they tell.
fn title_before(events: [ShownEvent], title_now: Str) -> Text {
  for entry in reverse events {
    if entry.happening is :reworded(title, _) | :retitled(title, _) { return title }
  }

  title_now
}

// Each entry's dot has the color of a status.
table color_of(happening: Happening) -> Status {
  :accepted or :replaced or :confirmed(_) => :fresh
  :challenged(_)                          => :reopened
  else                                    => :open
}
