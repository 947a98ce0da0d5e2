// What the screens share.
import avatar { Avatar }
import icons { Icon }
import router
import widgets/dialog
import widgets/floating
import widgets/toasts
import widgets/tooltips
import ../../src/account
import ./sign_in { SignInAgain }

// Goes around every screen.
pub view Layout(children: view()) {
  <title>"Rose Show Morning Guide"</title>
  if Server.session_ended { <SignInAgain/> }

  // An invisible screen keeps its typing and its scroll position.
  <div class.signed-out={Server.session_ended}>
    children()
    <dialog.ConfirmDialog/>
    <toasts.ToastList/>

    // Below a stage's button, a tooltip would cover Discard.
    <tooltips.Tooltips placement={floating.Placement { side: :top, align: :center }}/>
  </div>

  // The last title wins, and the screen's may be private.
  if Server.session_ended { <title>"Sign in again"</title> }
}

// Goes around the screens that need no account.
pub view VisitorLayout(children: view()) in Layout { <main class="flow narrow">children()</main> }

// Goes around the screens that aren't about one show.
pub view HomeLayout(children: view()) in Layout {
  live name = await Server.account.my_name()
  live is_secretary = await Server.account.is_secretary()

  <Frame user_name={@name}>
    view links() {
      <NavLink to="/"><Icon name={icons.calendar_days}/>"Shows"</NavLink>
      if @is_secretary {
        <NavLink to="/people"><Icon name={icons.users}/>"People"</NavLink>
      }
      <NavLink to="/account"><Icon name={icons.key_round}/>"Account"</NavLink>
    }
    children()
  </Frame>
}

// The bar along the top, and the screen under it, which follows other people's changes.
pub view Frame(user_name: Str, links: view(), children: view()) {
  task live { await Server.follow_changes() }

  <div class="shell">
    <header>
      <a class="brand" href="/"><Icon name={icons.rose}/>"Morning Guide"</a>
      <nav>links()</nav>
      <div class="row">
        <Avatar name={user_name}/>
        <span class="wide-only">{user_name}</span>
        <button class="ghost small" on.click={Server.sign_out("/")}>"Sign out"</button>
      </div>
    </header>
    <main class="flow">children()</main>
  </div>
}

pub view NavLink(to: Href, children: view()) {
  <a href={to} aria-current={if "/{router.segments().join("/")}" == "{to}" { "page" }}>
    children()
  </a>
}

// An input and its label. If what's typed is refused, Stet puts the reason after the label, inside
// the div.
pub view Field(label: Str, ...input) {<div><label>{label} <input .../></label></div>}
