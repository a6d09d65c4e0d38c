// The frames that go around the screens.
import avatar { Avatar }
import drafts
import icons { Icon }
import router
import widgets/dialog
import widgets/toasts
import ../../src/account
import ./own_screen { OwnScreen }
import ./session_watch { SessionWatch }
import ./sign_in { SignInAgain }

// Goes around every screen, including the sign-in form.
pub view Layout(children: view()) {
  <title>"Audits at Three Levels"</title>
  if Server.session_ended { <SignInAgain/> }

  // An invisible screen keeps its typing and its scroll position.
  <div class.signed-out={Server.session_ended}>
    children()
    <dialog.ConfirmDialog/>
  </div>
  <toasts.ToastList/>

  // The last title wins, and the screen's may be private.
  if Server.session_ended { <title>"Sign in again"</title> }
}

// Goes around the screens that need an account.
pub view Shell(children: view()) in Layout {
  live me = await Server.account.me()
  live section = router.segments().first() else ""

  if not Server.session_ended { <SessionWatch/> }
  <div class="shell">
    <header>
      <a class="brand" href="/"><Icon name={icons.layers}/>"Three Levels"</a>
      <nav aria-label="Main">
        <NavLink href="/" is_current={@section == ""}>
          <Icon name={icons.clipboard_check}/>
          "Today"
        </NavLink>
        <NavLink href="/actions" is_current={@section == "actions"}>
          <Icon name={icons.wrench}/>
          "Actions"
        </NavLink>
        <NavLink href="/disagreements" is_current={@section == "disagreements"}>
          <Icon name={icons.scale}/>
          "Disagreements"
        </NavLink>
        <NavLink href="/calendar" is_current={@section == "calendar"}>
          <Icon name={icons.calendar_days}/>
          "Calendar"
        </NavLink>
        <NavLink href="/audits" is_current={@section == "audits"}>
          <Icon name={icons.list}/>
          "Log"
        </NavLink>
        if @me.sets_up_plant {
          <NavLink href="/setup/stations" is_current={@section == "setup"}>
            <Icon name={icons.settings}/>
            "Setup"
          </NavLink>
        }
      </nav>
      <div class="row">
        <a class="me" href="/account" aria-label="Your account">
          <Avatar name={@me.name}/>
          <span class="who">{@me.name}<small>{@me.role.title()}</small></span>
        </a>
        <button
          class="ghost icon"
          aria-label="Sign out"
          title="Sign out"
          on.click={await sign_out()}
        >
          <Icon name={icons.log_out}/>
        </button>
      </div>
    </header>
    <OwnScreen user_id={@me.id}>children()</OwnScreen>
  </div>
}

fn sign_out() {
  detail = "You have an unfinished audit, which will be erased from this device."
  if drafts.all.is_empty()
      or await dialog.confirm(
        "Sign out?",
        detail,
        accept: "Erase and sign out",
        is_destructive: true,
      ) {
    Server.sign_out("/")
  }
}

pub view NavLink(is_current: Bool, children: view(), ...a) {
  <a aria-current={if is_current { "page" }} ...>
    children()
  </a>
}

// An input and its label. If what's typed is refused, Stet puts the reason after the label, inside
// the div.
pub view Field(label: Str, ...input) {<div><label>{label} <input .../></label></div>}
