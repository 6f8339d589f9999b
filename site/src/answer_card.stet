// A question's accepted answer, and what a reader can do about it.
import avatar { Avatar }
import locale
import ../../src/threads { ShownAnswer }
import ./challenge_form { ChallengeOffer }
import ./challenge_panel { ChallengePanel }
import ./end_date_row { EndDateRow }
import ./freshness { LifespanLadder, StatusBadge, TimeLeft, UncheckedBadge, stamp }
import ./retire_button { RetireButton }
import ./stale_check { StaleCheck }
import ./writing { Writing }

pub view AnswerCard(answer: ShownAnswer) {
  live life = answer.version.life
  live last_check = if @life.began_with_confirmation() { "Confirmed" } else { "Accepted" }

  <article class="answer is-{answer.status.name}" aria-label="Accepted answer">
    <header class="row">
      <h2>"Answer"</h2>
      <StatusBadge status={answer.status}/>
      if answer.is_unchecked { <UncheckedBadge/> }
      <span class="stamp end">
        {stamp(answer.status, @life, answer.version.end_date, answer.version.challenged_at)}
      </span>
    </header>
    <Writing text={answer.text}/>
    <footer class="row">
      <Avatar name={answer.author}/>
      <strong>{answer.author}</strong>
      <span class="muted end">
        "{@last_check} by {answer.checker} on {locale.moment_date(@life.since)}"
      </span>
    </footer>
    <EndDateRow answer={answer}/>

    // Most fresh answers are right, so their button is a quiet one.
    if answer.status is :fresh {
      <ChallengeOffer version={answer.version} is_quiet={true}/>
    }
    if answer.status is :stale { <StaleCheck answer={answer}/> }
    if answer.status is :ended { <EndedNotice answer={answer}/> }
    if answer.challenge is some(challenge) {
      <ChallengePanel challenge={challenge} answer={answer}/>
    }
  </article>
}

view EndedNotice(answer: ShownAnswer) {
  <div class="callout stack">
    <div>
      <h3>"This no longer holds"</h3>
      <p>
        "If you know the answer now, reply below. The asker or a moderator can accept it instead."
      </p>
    </div>
    if answer.may_retire { <div><RetireButton version={answer.version}/></div> }
  </div>
}

pub view ShelfLifePanel(answer: ShownAnswer) {
  live lifespan = answer.version.life.lifespan

  <div class="stack shelf-life is-{answer.status.name}">
    <h2>"Shelf life"</h2>
    <LifespanLadder current={@lifespan}/>
    if answer.status is :fresh {
      <TimeLeft days_left={answer.days_left} lifespan={@lifespan}/>
      sequel: Text = if answer.version.end_date?.cuts_short(answer.version.life) == true {
        "After that it ends, and can't be confirmed."
      } else {
        "A confirmation after that earns it {@lifespan.doubled().label}."
      }
      <p>"{answer.days_left} of {@lifespan.days} days left. {sequel}"</p>
    } else if answer.status is :ended {
      <p>"It has ended, so it can't be confirmed. A replacement would start again at 1 month."</p>
    } else if answer.status is :reopened {
      <p>
        "It can't be confirmed while it's challenged. A replacement would start again at 1 month."
      </p>
    } else {
      <p>
        "Its {@lifespan.days} days have run out. The next confirmation earns it {@lifespan.doubled().label}."
      </p>
    }
  </div>
}
