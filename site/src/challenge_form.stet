// Where a reader says what has changed about an answer.
import calls
import icons { Icon }
import ../../src/answers { Version }

// Most fresh answers are right, so this is only a quiet button until it's pressed.
pub view EarlyChallenge(version: Version) {
  var is_challenging = false

  if @is_challenging {
    <ChallengeForm version={version} on.cancel={@is_challenging = false}/>
  } else {
    <div>
      <button class="small ghost" on.click={@is_challenging = true}>
        <Icon name={icons.flag}/>"Something has changed"
      </button>
    </div>
  }
}

pub view ChallengeForm(version: Version, on.cancel) {
  live decision = calls.deciding_on(version)

  <form on.submit={await Server.answers.challenge(@decision.seen, form)}>
    <div>
      <label>
        "What has changed?"
        <textarea name="what_changed" required autofocus></textarea>
      </label>
    </div>
    <footer>
      <button class="primary">"Reopen the question"</button>
      <button type="button" on.click={on.cancel()}>"Cancel"</button>
    </footer>
  </form>
}
