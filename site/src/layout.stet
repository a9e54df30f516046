// What the screens share.
import avatar { Avatar }
import icons { Icon }
import router
import widgets/dialog
import widgets/toasts
import ../../src/account
import ../../src/club
import ./sample_controls { SampleBanner }
import ./sign_in_watch { CutOff, SignInAgain, sign_in_watch }

// Goes around every screen.
pub view Layout(children: view()) {
  task live { await Server.follow_changes() }

  <title>"Greens Aeration Ballot"</title>
  if Server.session_ended { <SignInAgain/> }

  // An invisible screen keeps its typing and its scroll position.
  <div class.concealed={Server.session_ended}>children()</div>
  <dialog.ConfirmDialog/>
  <toasts.ToastList/>

  // The last title wins, and the screen's may be private.
  if Server.session_ended { <title>"Sign in again"</title> }
}

// Goes around the screens that a visitor may use.
pub view Porch(children: view()) in Layout { <main class="flow narrow">children()</main> }

// Goes around the screens that need an account.
pub view Shell(children: view()) in Layout {
  live me = await Server.account.me()
  live about = await Server.club.about()
  live watch = sign_in_watch()

  if @watch.is_in_doubt { <CutOff/> }
  <div class="shell" class.concealed={@watch.is_in_doubt}>
    <header>
      <a class="brand" href="/"><Icon name={icons.land_plot}/><span>{@about.name}</span></a>
      <nav>
        <NavLink to="/" section=""><Icon name={icons.vote}/>"Ballot"</NavLink>
        <NavLink to="/ballots" section="ballots"><Icon name={icons.scroll_text}/>"Notices"</NavLink>
        if @me.actions.has(:vote) {
          <NavLink to="/points" section="points"><Icon name={icons.coins}/>"My points"</NavLink>
        }
        if @me.actions.has(:run_ballots) {
          <NavLink to="/desk" section="desk"><Icon name={icons.shovel}/>"Desk"</NavLink>
        }
        if @me.actions.has(:run_club) {
          <NavLink to="/club" section="club"><Icon name={icons.users}/>"Club"</NavLink>
        }
      </nav>
      <div class="row">
        <a href="/account" aria-label="Your account"><Avatar name={@me.name}/></a>
        <button class="ghost small" on.click={Server.sign_out("/")}>"Sign out"</button>
      </div>
    </header>
    <main class="flow">
      if @about.is_sample { <SampleBanner me={@me}/> }
      children()
    </main>
  </div>
}

view NavLink(to: Href, section: Str, children: view()) {
  live is_current = (router.segments().first() else "") == section

  <a href={to} aria-current={if @is_current { "page" }}>
    children()
  </a>
}

// An input and its label. If what's typed is refused, Stet puts the reason after the label, inside
// the div.
pub view Field(label: Str, ...input) {<div><label>{label} <input .../></label></div>}
