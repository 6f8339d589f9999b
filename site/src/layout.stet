// What the screens share.
import avatar { Avatar }
import drafts
import icons { Icon }
import router
import widgets/dialog
import widgets/menus
import widgets/toasts
import widgets/tooltips
import ../../src/account
import ../../src/for_you
import ./sign_in { SignInAgain }

// Goes around every screen.
pub view Layout(children: view()) {
  <title>"Shelf Life"</title>
  if Server.session_ended { <SignInAgain/> }

  // An invisible screen keeps its typing and its scroll position.
  <div class.signed-out={Server.session_ended}>children()</div>

  // The last title wins, and the screen's may be private.
  if Server.session_ended { <title>"Sign in again"</title> }
}

// Goes around the screens that need no account.
pub view VisitorLayout(children: view()) in Layout { <main class="flow narrow">children()</main> }

// Goes around the screens that need an account.
pub view Shell(children: view()) in Layout {
  live name = await Server.account.my_name()
  live is_moderator = await Server.account.is_moderator()
  live counts = await Server.for_you.counts()
  live section = router.segments().first() else ""

  task live { await Server.follow_changes() }

  <div class="shell">
    <header>
      <a class="brand" href="/"><Icon name={icons.sprout}/>"Shelf Life"</a>
      <nav>
        <a href="/" aria-current={if @section is "" | "questions" { "page" }}>
          <Icon name={icons.messages_square}/>"Questions"
        </a>
        <a href="/for-you" aria-current={if @section == "for-you" { "page" }}>
          <Icon name={icons.inbox}/>"For you"<CountBadge count={@counts.to_do}/>
        </a>
        if @is_moderator {
          <a href="/moderation" aria-current={if @section == "moderation" { "page" }}>
            <Icon name={icons.scale}/>"Moderation"<CountBadge count={@counts.to_moderate}/>
          </a>
        }
      </nav>
      <div class="row"><AccountMenu name={@name} is_moderator={@is_moderator}/></div>
    </header>
    <main class="flow">
      children()
      <drafts.UnsavedDrafts/>
    </main>
  </div>
  <dialog.ConfirmDialog/>
  <toasts.ToastList/>
  <tooltips.Tooltips/>
}

view CountBadge(count: Int) {
  if count > 0 { <span class="badge count">{count}</span> }
}

view AccountMenu(name: Str, is_moderator: Bool) {
  <menus.Menu aria-label="Account menu" class="ghost">
    view label() {
      <Avatar name={name}/>
      <span class="wide-only">{name}</span>
    }
    <menus.MenuLink href="/account">"Your account"</menus.MenuLink>
    if is_moderator { <menus.MenuLink href="/people">"People"</menus.MenuLink> }
    <menus.MenuItem on.click={Server.sign_out("/")}>"Sign out"</menus.MenuItem>
  </menus.Menu>
}

// An input and its label. If what's typed is refused, Stet puts the reason after the label, inside
// the div.
pub view Field(label: Str, ...input) {<div><label>{label} <input .../></label></div>}
