// What the screens share.
import avatar { Avatar }
import icons { Icon }
import router
import time { Date }
import widgets/dialog
import widgets/toasts
import ../../share/certificates { Kind }
import ../../src/account
import ../../src/orders { Summary }
import ./marking
import ./sign_in { SignInAgain }
import ./wording

// Goes around every screen.
pub view Layout(children: view()) {
  <title>"How Many Marriage Certificates"</title>
  if Server.session_ended { <SignInAgain/> }

  // An invisible screen keeps its typing and its scroll position.
  <div class.signed-out={Server.session_ended}>
    children()
    <dialog.ConfirmDialog/>
    <toasts.ToastList/>
  </div>

  // The last title wins, and the screen's may be private.
  if Server.session_ended { <title>"Sign in again"</title> }
}

// Goes around the small screens that need no account.
pub view Doorway(children: view()) in Layout { <main class="flow narrow">children()</main> }

// Goes around the screens of someone who is signed in.
pub view Shell(children: view()) in Layout {
  live name = await Server.account.my_name()
  live is_clerk = await Server.account.is_clerk()

  task live { await Server.follow_changes() }

  <div class="shell">
    <header>
      <a class="brand" href="/"><Icon name={icons.scroll_text}/>"Marriage Office"</a>
      <nav>
        if @is_clerk {
          <NavLink section="desk"><Icon name={icons.inbox}/>"Desk"</NavLink>
          <NavLink section="list"><Icon name={icons.book_open}/>"The list"</NavLink>
          <NavLink section="people"><Icon name={icons.users}/>"People"</NavLink>
        }
        <NavLink section="plan"><Icon name={icons.list_checks}/>"Order form"</NavLink>
        <NavLink section="orders"><Icon name={icons.mail}/>"Your orders"</NavLink>
      </nav>
      <div class="row">
        <a class="account" href="/account" aria-label="Your account">
          <Avatar name={@name}/>
          <span class="wide-only">{@name}</span>
        </a>
        <button class="ghost small" on.click={Server.sign_out("/")}>"Sign out"</button>
      </div>
    </header>
    <main class="flow">children()</main>
  </div>
}

view NavLink(section: Str, children: view()) {
  <a href="/{section}" aria-current={if router.segments().first() == section { "page" }}>
    children()
  </a>
}

// An input and its label. If what's typed is refused, Stet puts the reason after the label, inside
// the div.
pub view Field(label: Str, ...input) {<div><label>{label} <input .../></label></div>}

// The two buttons at the end of a row or a card.
pub view EditAndRemove(name: Str, on.change, on.remove) {
  <div class="row end row-buttons">
    <button class="ghost icon small" aria-label="Edit {name}" on.click={on.change()}>
      <Icon name={icons.pencil}/>
    </button>
    <button class="ghost icon small" aria-label="Remove {name}" on.click={await on.remove()}>
      <Icon name={icons.trash_2}/>
    </button>
  </div>
}

pub view SaveOrCancel(on.cancel) {
  <footer>
    <button class="primary">"Save"</button>
    <button type="button" on.click={on.cancel()}>"Cancel"</button>
  </footer>
}

pub view KindTag(kind: Kind) { <span class="kind-tag tint-{kind.hue}">{kind.name}</span> }

pub view StatusBadge(summary: Summary, today: Date) {
  status = summary.progress.status

  <span
    class="badge"
    class.warning={status == :waiting}
    class.success={status == :ready}
    class.danger={status == :turned_down}
  >
    if marking.waits_for_wedding(summary, today) {
      "Waiting for the wedding"
    } else {
      {wording.status(status)}
    }
  </span>
}
