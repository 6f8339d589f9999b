// An answer's end date, and the form that sets, moves or removes it.
import calls
import icons { Icon }
import locale
import time
import ../../src/answers { Version }
import ../../src/end_dates
import ../../src/threads { ShownAnswer }

pub view EndDateRow(answer: ShownAnswer) {
  live end_date = answer.version.end_date
  var is_editing = false

  <div class="row end-date">
    if @end_date is some(end) and answer.end_date_setter is some(setter) {
      <span>"End date: {locale.date(end.day)}, set by {setter}"</span>
    }
    if answer.end_date_change is :used_up(reason) { <small class="muted">{reason}</small> }
    if answer.end_date_change is :offered and not @is_editing {
      <button class="small ghost" on.click={@is_editing = true}>
        <Icon name={icons.calendar_x}/>
        if @end_date is none { "Set an end date" } else { "Change the end date" }
      </button>
    }
  </div>
  if @is_editing {
    <EndDateForm version={answer.version} on.close={@is_editing = false}/>
  }
}

view EndDateForm(version: Version, on.close) {
  live decision = calls.deciding_on(version)

  fn save(day: time.Date) {
    zone = locale.zone_name() else ""  // The server then says that it doesn't know the zone.
    await Server.end_dates.set(@decision.seen, day, zone)
    await on.close()
  }

  fn remove() {
    await Server.end_dates.remove(@decision.seen)
    await on.close()
  }

  // allow(unchecked-edit): the Seen has the date, so a save from an out-of-date screen is refused.
  <form class="short-form" on.submit={await save(form)}>
    <div>
      <label>
        "End date"
        <input name="day" type="date" value={version.end_date?.day} required autofocus/>
      </label>
      <small class="muted">"The first day on which the answer no longer holds."</small>
    </div>
    <footer>
      <button class="primary">"Save"</button>
      if version.end_date is not none {
        <button type="button" on.click={await remove()}>"Remove the date"</button>
      }
      <button type="button" on.click={on.close()}>"Cancel"</button>
    </footer>
  </form>
}
