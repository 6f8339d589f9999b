// An open challenge, with the buttons by which a moderator settles it or its maker withdraws it.
import calls
import widgets/dialog
import widgets/relative_time { RelativeTime }
import widgets/toasts
import ../../src/answers { Version }
import ../../src/moderation
import ../../src/threads { Offer, ShownChallenge }
import ./writing { Writing }

pub view ChallengePanel(
  challenge: ShownChallenge,
  version: Version,
  may_settle: Bool,
  withdrawal: Offer,
) {
  <div class="callout stack challenge">
    <div class="row">
      <h3>"{challenge.challenger} says that this has changed"</h3>
      <RelativeTime class="muted end" at={challenge.made_at} is_past={true}/>
    </div>
    <Writing text={challenge.what_changed}/>
    if may_settle {
      <p class="muted">"To settle this, accept another reply in its place, or:"</p>
      <RulingButtons version={version}/>
    } else {
      <p class="muted">"A moderator will settle this. If you know the answer now, reply below."</p>
    }
    if withdrawal is :offered { <WithdrawButton version={version}/> }
    if withdrawal is :used_up(reason) { <p class="muted">"You can't withdraw this. {reason}"</p> }
  </div>
}

view WithdrawButton(version: Version) {
  live decision = calls.deciding_on(version)

  <div>
    <button on.click={await Server.answers.withdraw(@decision.seen)}>
      "Withdraw my challenge"
    </button>
  </div>
}

view RulingButtons(version: Version) {
  live decision = calls.deciding_on(version)

  fn keep() {
    await Server.moderation.settle(@decision.seen, :keep)
    toasts.show("Kept. Its dates haven't changed.")
  }

  <div class="row">
    <button on.click={await keep()}>"Keep the answer"</button>
    <RetireButton version={version}/>
  </div>
}

pub view RetireButton(version: Version) {
  live decision = calls.deciding_on(version)

  fn retire() {
    detail = "The question will be open until another reply is accepted."
    if await dialog.confirm(
      "Retire this answer?",
      detail: detail,
      accept: "Retire",
      is_destructive: true,
    ) {
      await Server.moderation.settle(@decision.seen, :retire)
    }
  }

  <button on.click={await retire()}>"Retire the answer"</button>
}
