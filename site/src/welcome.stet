// What a newcomer is told about the board.
import icons { Icon }
import ./freshness { LifespanLadder, StatusBadge }
import ./sign_in { SignInForm }

pub view Welcome() {
  <main class="welcome">
    <hgroup>
      <h1><Icon name={icons.sprout}/>"Answers with a shelf life"</h1>
      <p>"Ask your coworkers, and know whether the answer is still good."</p>
    </hgroup>
    <div class="entry"><SignInForm/></div>
    <HowItWorks/>
  </main>
}

pub view HowItWorks() {
  <div class="how-it-works">
    <p><StatusBadge status={:fresh}/>" An accepted answer is good for a month."</p>
    <p>
      <StatusBadge status={:stale}/>
      " Then a coworker has to confirm it. Each time that they do, it lasts twice as long, up to a year."
    </p>
    <div class="is-fresh" aria-hidden="true"><LifespanLadder current={:one_year}/></div>
    <p>
      <StatusBadge status={:reopened}/>
      " If something has changed, say so, even while it's fresh. A moderator will settle it, unless you withdraw."
    </p>
    <p>
      <StatusBadge status={:ended}/>
      " Its author, its asker or a moderator can give it an end date. From that day, it needs replacing."
    </p>
  </div>
}
