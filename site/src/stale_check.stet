// Asks the reader of a stale answer whether it's still right.
import calls
import icons { Icon }
import widgets/toasts
import ../../src/answers
import ../../src/threads { ShownAnswer }
import ./challenge_form { ChallengeOffer }
import ./freshness { how_long_if_confirmed }

pub view StaleCheck(answer: ShownAnswer) {
  live decision = calls.deciding_on(answer.version)
  live next = how_long_if_confirmed(answer)

  fn confirm() {
    earned = @next
    await Server.answers.confirm(@decision.seen)
    toasts.show("Thanks! It's now fresh {earned}.", kind: :success)
  }

  <div class="callout stack">
    <div>
      <h3>"Is this still right?"</h3>
      if answer.may_confirm {
        <p>"If you know that it is, confirm it, and it will be fresh {@next}."</p>
      } else {
        <p>"You wrote it, so a coworker has to confirm it."</p>
      }
    </div>
    <ChallengeOffer version={answer.version}>
      if answer.may_confirm {
        <button class="primary" on.click={await confirm()}>
          <Icon name={icons.check}/>"Yes, it's still right"
        </button>
      }
    </ChallengeOffer>
  </div>
}
