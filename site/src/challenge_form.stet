// Where a reader says what has changed about an answer.
import calls
import icons { Icon }
import ../../src/answers { Version }

// A button that gives way to the form. Any children are other buttons, which go before it.
pub view ChallengeOffer(version: Version, is_quiet: Bool = false, children: view()) {
  var is_challenging = false

  if @is_challenging {
    <ChallengeForm version={version} on.cancel={@is_challenging = false}/>
  } else {
    <div class={if not is_quiet { "row" }}>
      children()
      <button class={if is_quiet { "small ghost" }} on.click={@is_challenging = true}>
        <Icon name={icons.flag}/>"Something has changed"
      </button>
    </div>
  }
}

view ChallengeForm(version: Version, on.cancel) {
  live decision = calls.deciding_on(version)

  <form on.submit={await Server.answers.challenge(@decision.seen, form)}>
    <div>
      <label>
        "What has changed?"
        <textarea name="what_changed" required autofocus></textarea>
      </label>
    </div>
    <footer>
      <button class="primary">"Reopen the question"</button>
      <button type="button" on.click={on.cancel()}>"Cancel"</button>
    </footer>
  </form>
}
