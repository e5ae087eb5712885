// What the screens share.
import avatar { Avatar }
import icons { Icon }
import router
import widgets/dialog
import widgets/toasts
import widgets/tooltips
import ../../src/account
import ./cloth { FabricPrints }
import ./sign_in { SignInAgain }

// Goes around every screen.
pub view Layout(children: view()) {
  <title>"The Traveling Quilt"</title>
  <FabricPrints/>
  if Server.session_ended { <SignInAgain/> }

  // An invisible screen keeps its typing and its scroll position.
  <div class.signed-out={Server.session_ended}>children()</div>

  // The last title wins, and the screen's may be private.
  if Server.session_ended { <title>"Sign in again"</title> }
}

// Goes around the screens that need no account.
pub view Lobby(children: view()) in Layout { <main class="flow narrow">children()</main> }

// Goes around the screens for members.
pub view Shell(children: view()) in Layout {
  live name = await Server.account.my_name()
  live is_curator = await Server.account.is_curator()

  task live { await Server.follow_changes() }

  <div class="shell">
    <header>
      <a class="brand" href="/">
        <img src="/icon.svg" alt="" width="24" height="24"/>"The Traveling Quilt"
      </a>
      <nav>
        <NavLink to="/" icon={icons.scissors}>"On the frame"</NavLink>
        <NavLink to="/gallery" icon={icons.images}>"Gallery"</NavLink>
        <NavLink to="/guide" icon={icons.book_open}>"How to play"</NavLink>
        if @is_curator {
          <NavLink to="/people" icon={icons.users}>"People"</NavLink>
        }
      </nav>
      <div class="row account">
        <a href="/account" aria-label="Your account" class="account-link">
          <Avatar name={Str(@name)}/><span class="wide-only" dir="auto">{@name}</span>
        </a>
        <button class="ghost small" on.click={Server.sign_out("/")}>"Sign out"</button>
      </div>
    </header>
    <main class="flow">children()</main>
  </div>
  <dialog.ConfirmDialog/>
  <div class.over-quilt={router.segments().first() == "quilts"}><toasts.ToastList/></div>
  <tooltips.Tooltips/>
}

view NavLink(to: Href, icon: icons.Drawing, children: view()) {
  live is_current = "{to}" == "/{router.segments().first() else ""}"

  <a href={to} aria-current={if @is_current { "page" }}>
    <Icon name={icon}/>children()
  </a>
}

// An input and its label. If what's typed is refused, Stet puts the reason after the label, inside
// the div.
pub view Field(label: Str, ...input) {<div><label>{label} <input .../></label></div>}
