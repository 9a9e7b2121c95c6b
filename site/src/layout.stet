// What goes around the screens.
import avatar { Avatar }
import drafts
import icons { Icon }
import router
import widgets/dialog
import widgets/toasts
import ../../src/account
import ../../src/cages
import ./sign_in { SignInAgain }

// Goes around every screen.
pub view Layout(children: view()) {
  <title>"Feed That Follows the Fish"</title>
  if Server.session_ended { <SignInAgain/> }

  // An invisible screen keeps its typing and its scroll position.
  <div class.signed-out={Server.session_ended}>children()</div>

  // The last title wins, and the screen's may be private.
  if Server.session_ended { <title>"Sign in again"</title> }
}

// Goes around the forms that need no account.
pub view Narrow(children: view()) in Layout { <main class="flow narrow">children()</main> }

// Goes around the screens that need an account.
pub view Shell(children: view()) in Layout {
  live name = await Server.account.my_name()
  live is_staff = await Server.account.is_staff()
  live has_cages = await Server.cages.has_any()

  // Farmers see their sacks being loaded, and the depot sees losses, with no reload.
  task live { await Server.follow_changes() }

  <div class="shell">
    <header class="dark">
      <a class="brand" href="/"><Icon name={icons.fish}/>"Feed That Follows the Fish"</a>
      <nav>
        if @is_staff {
          <a href="/boats" aria-current={current("boats")}><Icon name={icons.ship}/>"Boats"</a>
          <a href="/totals" aria-current={current("totals")}>
            <Icon name={icons.chart_column_stacked}/>"Weekly totals"
          </a>
          <a href="/cages" aria-current={current("cages")}><Icon name={icons.fish}/>"Cages"</a>
          if @has_cages {
            <a href="/my-cages" aria-current={current("my-cages")}>
              <Icon name={icons.fish_symbol}/>"My cages"
            </a>
          }
        } else {
          <a href="/" aria-current={current("")}><Icon name={icons.fish}/>"My cages"</a>
        }
        <a href="/feed" aria-current={current("feed")}><Icon name={icons.wheat}/>"Feed table"</a>
        if @is_staff {
          <a href="/people" aria-current={current("people")}><Icon name={icons.users}/>"People"</a>
        }
      </nav>
      <a class="account-link" href="/account" aria-label="Your account">
        <Avatar name={@name}/>
        <span class="wide-only">{@name}</span>
      </a>
    </header>
    <main class="flow">
      children()
      <drafts.UnsavedDrafts/>
    </main>
  </div>
  <dialog.ConfirmDialog/>
  <toasts.ToastList/>
}

fn current(section: Str) -> Literal? {
  if (router.segments().first() else "") == section { "page" } else { none }
}

// An input and its label. If what's typed is refused, Stet puts the reason after the label, inside
// the div.
pub view Field(label: Str, hint: Str = "", ...input) {
  <div>
    <label>{label} <input .../></label>
    if not hint.is_empty() { <small class="hint">{hint}</small> }
  </div>
}

pub view FormButtons(accept: Str, on.cancel) {
  <footer>
    <button type="button" on.click={on.cancel()}>"Cancel"</button>
    <button class="primary">{accept}</button>
  </footer>
}
