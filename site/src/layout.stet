// What the screens share.
import icons { Icon }
import router
import widgets/dialog
import widgets/toasts
import ../../src/account
import ./quilt_picture { BlockPicture }
import ./sign_in { SignInAgain }

// Goes around every screen.
pub view Layout(children: view()) {
  <title>"Quilted by the Wedding"</title>
  if Server.session_ended { <SignInAgain/> }

  // An invisible screen keeps its typing and its scroll position.
  <div class.signed-out={Server.session_ended}>children()</div>
  <dialog.ConfirmDialog/>
  <toasts.ToastList/>

  // The last title wins, and the screen's may be private.
  if Server.session_ended { <title>"Sign in again"</title> }
}

// Goes around the screens that need no account.
pub view VisitorLayout(children: view()) in Layout { <main class="flow narrow">children()</main> }

// Goes around the screens that need an account.
pub view Shell(children: view()) in Layout {
  live me = await Server.account.me()

  // Offers and flags depend on what other people do, so every screen follows their changes.
  task live { await Server.follow_changes() }

  <div class="shell">
    <header>
      <a class="brand" href="/">
        <BlockPicture block={:star} color={:indigo}/>
        "Quilted by the Wedding"
      </a>
      <nav>
        if @me.role is :quilter {
          <NavLink to="/workroom" section="workroom"><Icon name={icons.spool}/>"Workroom"</NavLink>
          <NavLink to="/quilts" section="quilts"><Icon name={icons.layout_grid}/>"Quilts"</NavLink>
          <NavLink to="/hours" section="hours"><Icon name={icons.calendar_days}/>"Hours"</NavLink>
          <NavLink to="/people" section="people"><Icon name={icons.users}/>"People"</NavLink>
          <NavLink to="/studio" section="studio"><Icon name={icons.store}/>"Studio"</NavLink>
        } else {
          <NavLink to="/" section=""><Icon name={icons.layout_grid}/>"My quilts"</NavLink>
        }
        <NavLink to="/account" section="account"><Icon name={icons.user}/>"Account"</NavLink>
      </nav>
      <div class="row">
        <span class="muted wide-only">{@me.name}</span>
        <button class="ghost small" on.click={Server.sign_out("/")}>"Sign out"</button>
      </div>
    </header>
    <main class="flow">children()</main>
  </div>
}

view NavLink(to: Href, section: Str, children: view()) {
  is_current = (router.segments().first() else "") == section

  <a href={to} aria-current={if is_current { "page" }}>
    children()
  </a>
}

// An input and its label. If what's typed is refused, Stet puts the reason after the label, inside
// the div.
pub view Field(label: Str, ...input) {<div><label>{label} <input .../></label></div>}
