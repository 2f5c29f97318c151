// What the screens share.
import avatar { Avatar }
import icons { Icon }
import router
import widgets/dialog
import widgets/toasts
import ../../src/account
import ./sign_in { SignInAgain }

// Goes around every screen.
pub view Layout(children: view()) {
  <title>"Field Book in Ink"</title>
  if Server.session_ended { <SignInAgain/> }

  // An invisible screen keeps its typing and its scroll position.
  <div class.signed-out={Server.session_ended}>children()</div>
  <dialog.ConfirmDialog/>
  <toasts.ToastList/>

  // The last title wins, and the screen's may be private.
  if Server.session_ended { <title>"Sign in again"</title> }
}

// Goes around the screens that need no account.
pub view Doorway(children: view()) in Layout { <main class="flow narrow">children()</main> }

// Goes around the screens that need an account.
pub view Shell(children: view()) in Layout {
  live name = await Server.account.my_name()
  live is_surveyor = await Server.account.is_surveyor()

  // A surveyor sees readings arrive, and a trainee sees an order, without reloading.
  task live { await Server.follow_changes() }

  <div class="shell">
    <header>
      <a class="brand" href="/"><Icon name={icons.pen_tool}/>"Field Book in Ink"</a>
      <nav>
        <NavLink href="/" section="books" icon={icons.notebook_text} label="Books"/>
        if @is_surveyor {
          <NavLink href="/loops" section="loops" icon={icons.waypoints} label="Loops"/>
          <NavLink href="/people" section="people" icon={icons.users} label="People"/>
        }
        <NavLink href="/account" section="account" icon={icons.key_round} label="Account"/>
      </nav>
      <div class="row account">
        <Avatar name={@name}/>
        <span class="wide-only">{@name}</span>
        <button class="ghost small" on.click={Server.sign_out("/")}>"Sign out"</button>
      </div>
    </header>
    <main class="flow">children()</main>
  </div>
}

view NavLink(href: Href, section: Str, icon: icons.Drawing, label: Str) {
  <a href={href} aria-current={if (router.segments().first() else "books") == section { "page" }}>
    <Icon name={icon}/>{label}
  </a>
}

// A name or a few words that someone has typed, within a line. They're kept in a box of their own,
// where they can't cover, push aside or reverse what's around them.
pub view Words(text: Str) { <span class="words">{text}</span> }

// An input and its label. If what's typed is refused, Stet puts the reason after the label, inside
// the div.
pub view Field(label: Str, hint: Str = "", ...input) {
  <div>
    <label>
      {label}
      <input .../>
      if not hint.is_empty() { <small>{hint}</small> }
    </label>
  </div>
}

// The footer of a dialog's form.
pub view DialogButtons(accept: Str, cancel: Str = "Cancel", is_disabled: Bool = false, on.cancel) {
  <footer>
    <button type="button" on.click={on.cancel()}>{cancel}</button>
    <button class="primary" disabled={is_disabled}>{accept}</button>
  </footer>
}
