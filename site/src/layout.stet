// What the screens share.
import avatar { Avatar }
import icons { Icon }
import router
import widgets/dialog
import widgets/toasts
import widgets/tooltips
import ../../src/account
import ./sign_in { SignInAgain }
import ./words

// Goes around every screen.
pub view Layout(children: view()) {
  <title>"Sharpenings Left"</title>
  if Server.session_ended { <SignInAgain/> }

  // An invisible screen keeps its typing and its scroll position.
  <div class.signed-out={Server.session_ended}>
    children()
    <dialog.ConfirmDialog/>
    <toasts.ToastList/>
    <tooltips.Tooltips/>
  </div>

  // The last title wins, and the screen's may be private.
  if Server.session_ended { <title>"Sign in again"</title> }
}

// Goes around the screens that need no account.
pub view Lobby(children: view()) in Layout {
  <main class="flow lobby">
    <Masthead/>
    children()
  </main>
}

pub view Masthead() {
  <div class="masthead">
    <Icon name={icons.cog}/>
    <strong>"Sharpenings Left"</strong>
    <p>"The cutter register that counts what's left in gears."</p>
  </div>
}

// Goes around the screens that need one.
pub view Shell(children: view()) in Layout {
  live me = await Server.account.me()

  // Shows what other people have done meanwhile.
  task live { await Server.follow_changes() }

  <div class="shell">
    <header>
      <a class="brand" href="/"><Icon name={icons.cog}/>"Sharpenings Left"</a>
      <nav>
        <a href="/" aria-current={current("")}><Icon name={icons.archive}/>"Cabinet"</a>
        if @me.is_toolroom {
          <a href="/toolroom" aria-current={current("toolroom")}>
            <Icon name={icons.disc_3}/>"Toolroom"
          </a>
        }
        <a href="/wear" aria-current={current("wear")}><Icon name={icons.chart_scatter}/>"Wear"</a>
        <a href="/stock" aria-current={current("stock")}><Icon name={icons.hourglass}/>"Stock"</a>
        if @me.is_toolroom {
          <a href="/people" aria-current={current("people")}><Icon name={icons.users}/>"People"</a>
        }
      </nav>
      <div class="row">
        <a class="me" href="/account" aria-label="Your account">
          <Avatar name={@me.name}/>
          <span class="wide-only">{@me.name}<small>{words.role(@me.role)}</small></span>
        </a>
        <button class="ghost" on.click={Server.sign_out("/")}>"Sign out"</button>
      </div>
    </header>
    <main class="flow">children()</main>
  </div>
}

live section = Text(router.segments().first() else "")

// The `aria-current` of the link to the screen at /`name`.
fn current(name: Str) -> Literal? {
  if @section == name { "page" } else { none }
}

// An input and its label. If what's typed is refused, Stet puts the reason after the label, inside
// the div.
pub view Field(label: Str, hint: Str = "", ...input) {
  <div class="field">
    <label>{label} <input .../></label>
    if not hint.is_empty() { <small class="muted">{hint}</small> }
  </div>
}

pub view FormDialog(title: Str, children: view(), on.close) {
  <dialog.Dialog aria-label={title} on.close={on.close()}>
    <h2>{title}</h2>
    children()
  </dialog.Dialog>
}

pub view FormButtons(accept: Str, on.cancel) {
  <footer>
    <button type="button" on.click={on.cancel()}>"Cancel"</button>
    <button class="primary">{accept}</button>
  </footer>
}
