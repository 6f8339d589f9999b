// The badges, words and drawings that show how fresh an answer is.
import icons { Icon }
import locale
import ../../share/shelf_life { EndDate, Lifespan, ShelfLife }
import ../../share/status { Status }
import ../../src/threads { ShownAnswer }

pub view StatusBadge(status: Status) {
  <span class="badge status-badge is-{status.name}">
    match status {
      :open => <Icon name={icons.circle_dashed}/>
      :fresh => <Icon name={icons.leaf}/>
      :stale => <Icon name={icons.hourglass}/>
      :ended => <Icon name={icons.calendar_x}/>
      :reopened => <Icon name={icons.flag}/>
    }
    {status.label}
  </span>
}

// For an answer that only its own author has vouched for.
pub view UncheckedBadge() { <span class="badge">"Not checked by a coworker"</span> }

pub fn stamp(status: Status, life: ShelfLife, end_date: EndDate?, challenged_at: Moment?) -> Text {
  if challenged_at is some(moment) { return "Challenged {locale.moment_date(moment)}" }
  if end_date is some(end) {
    if status is :ended { return "Ended {locale.date(end.day)}" }
    if end.cuts_short(life) { return "Best before {locale.date(end.day)}" }
  }

  date = locale.moment_date(life.ends_at())
  if status is :fresh { "Best before {date}" } else { "Stale since {date}" }
}

// This finishes a sentence such as "It's now fresh".
pub fn how_long_if_confirmed(answer: ShownAnswer) -> Text {
  if answer.is_next_lifespan_cut and answer.version.end_date is some(end) {
    return "until it ends on {locale.date(end.day)}"
  }

  "for {answer.version.life.lifespan.doubled().label}"
}

// A bar that drains as the lifespan runs out.
pub view TimeLeft(days_left: Int, lifespan: Lifespan) {
  <div class="time-left" role="img" aria-label="{days_left} of {lifespan.days} days left">
    <div style.width="{100 * days_left / lifespan.days}%"></div>
  </div>
}

// The steps from a month to a year, with those that an answer has reached filled in.
pub view LifespanLadder(current: Lifespan) {
  <ol class="ladder" aria-label="Lifespan">
    for step in Lifespan.all key step {
      <li class.reached={step.days <= current.days} aria-current={if step == current { "step" }}>
        <span style.height="{step.days / 6}px"></span>
        {step.short_label}
      </li>
    }
  </ol>
}
