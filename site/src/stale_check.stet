// Asks the reader of a stale answer whether it's still right.
import calls
import icons { Icon }
import widgets/toasts
import ../../src/answers { Version }
import ../../src/threads { ShownAnswer }

pub view StaleCheck(answer: ShownAnswer) {
  live decision = calls.deciding_on(answer.version)
  live next = answer.version.life.lifespan.doubled()
  var is_challenging = false

  fn confirm() {
    earned = @next
    await Server.answers.confirm(@decision.seen)
    toasts.show("Thanks! It's now fresh for {earned.label}.", kind: :success)
  }

  <div class="callout stack">
    <div>
      <h3>"Is this still right?"</h3>
      if answer.may_confirm {
        <p>"If you know that it is, confirm it, and it will be fresh for {@next.label}."</p>
      } else {
        <p>"You wrote it, so a coworker has to confirm it."</p>
      }
    </div>
    if @is_challenging {
      <ChallengeForm version={answer.version} on.cancel={@is_challenging = false}/>
    } else {
      <div class="row">
        if answer.may_confirm {
          <button class="primary" on.click={await confirm()}>
            <Icon name={icons.check}/>"Yes, it's still right"
          </button>
        }
        <button on.click={@is_challenging = true}>
          <Icon name={icons.flag}/>"Something has changed"
        </button>
      </div>
    }
  </div>
}

view ChallengeForm(version: Version, on.cancel) {
  live decision = calls.deciding_on(version)

  <form on.submit={await Server.answers.challenge(@decision.seen, form)}>
    <div>
      <label>
        "What has changed?"
        <textarea name="what_changed" required autofocus></textarea>
      </label>
    </div>
    <footer>
      <button class="primary">"Reopen the question"</button>
      <button type="button" on.click={on.cancel()}>"Cancel"</button>
    </footer>
  </form>
}
