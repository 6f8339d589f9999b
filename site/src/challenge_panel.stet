// An open challenge, with the buttons by which a moderator settles it or its maker withdraws it.
import calls
import widgets/relative_time { RelativeTime }
import widgets/toasts
import ../../src/answers { Version }
import ../../src/moderation
import ../../src/threads { ShownAnswer, ShownChallenge }
import ./freshness { how_long_if_confirmed }
import ./retire_button { RetireButton }
import ./writing { Writing }

pub view ChallengePanel(challenge: ShownChallenge, answer: ShownAnswer) {
  <div class="callout stack challenge">
    <div class="row">
      <h3>"{challenge.challenger} says that this has changed"</h3>
      <RelativeTime class="muted end" at={challenge.made_at} is_past={true}/>
    </div>
    <Writing text={challenge.what_changed}/>
    if answer.may_settle {
      <p class="muted">"To settle this, accept another reply in its place, or:"</p>
      <RulingButtons answer={answer}/>
    } else {
      <p class="muted">"A moderator will settle this. If you know the answer now, reply below."</p>
    }
    if answer.withdrawal is :offered { <WithdrawButton version={answer.version}/> }
    if answer.withdrawal is :used_up(reason) {
      <p class="muted">"You can't withdraw this. {reason}"</p>
    }
  </div>
}

view WithdrawButton(version: Version) {
  live decision = calls.deciding_on(version)

  <div>
    <button on.click={await Server.answers.withdraw(@decision.seen)}>
      "Withdraw my challenge"
    </button>
  </div>
}

view RulingButtons(answer: ShownAnswer) {
  live decision = calls.deciding_on(answer.version)

  fn keep() {
    await Server.moderation.settle(@decision.seen, :keep)
    toasts.show("Kept. Its dates haven't changed.")
  }

  fn keep_and_confirm() {
    earned = how_long_if_confirmed(answer)
    await Server.moderation.settle(@decision.seen, :keep_and_confirm)
    toasts.show("Kept and confirmed. It's now fresh {earned}.", kind: :success)
  }

  <div class="row">
    <button on.click={await keep()}>"Keep the answer"</button>
    if answer.may_keep_and_confirm {
      <button on.click={await keep_and_confirm()}>"Keep and confirm"</button>
    }
    <RetireButton version={answer.version}/>
  </div>
  if not answer.may_keep_and_confirm {
    <p class="muted">
      "You can't confirm it too. That's only for a coworker's answer that would be stale if you kept it."
    </p>
  }
}
