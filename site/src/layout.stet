// What the screens share.
import icons { Icon }
import router
import widgets/dialog
import ../../src/account
import ./early_closing_question { EarlyClosingQuestions }
import ./sign_in { SignInAgain }
import ./trip_screen

// Goes around every screen.
pub view Layout(children: view()) {
  live profile = await Server.account.profile_if_any()
  live role = @profile?.role else :visitor

  task live { await Server.follow_changes() }

  <title>"Last Lift Home"</title>
  if Server.session_ended { <SignInAgain/> }

  // An invisible screen keeps its typing and its scroll position.
  <div class="shell" class.signed-out={Server.session_ended}>
    <header>
      <a class="brand" href="/"><Icon name={icons.mountain_snow}/>"Last Lift Home"</a>
      <nav aria-label="Screens">
        <a
          href={trip_screen.last_address}
          aria-current={if router.segments().is_empty() { "page" }}
        >
          <Icon name={icons.signpost}/>
          "Way home"
        </a>
        <NavLink to="lifts"><Icon name={icons.cable_car}/>"Lifts"</NavLink>
        if @role is not :visitor {
          <NavLink to="gates"><Icon name={icons.radio}/>"Gates"</NavLink>
        }
        if @role is :controller {
          <NavLink to="cut-offs"><Icon name={icons.hourglass}/>"Cut-offs"</NavLink>
          <NavLink to="resort"><Icon name={icons.map}/>"Resort"</NavLink>
          <NavLink to="people"><Icon name={icons.users}/>"People"</NavLink>
        }
      </nav>
      <div class="row">
        if @profile is some(person) {
          <a class="account" href="/account">
            <Icon name={icons.circle_user}/><span>{person.name}</span>
          </a>
        } else {
          <a class="button small" href="/sign-in">"Sign in"</a>
        }
      </div>
    </header>
    children()
    <EarlyClosingQuestions/>
  </div>
  <dialog.ConfirmDialog/>

  // The last title wins, and the screen's may be private.
  if Server.session_ended { <title>"Sign in again"</title> }
}

view NavLink(to: Str, children: view()) {
  <a href="/{to}" aria-current={if (router.segments().first() else "") == to { "page" }}>
    children()
  </a>
}

pub view Wide(children: view()) in Layout { <main class="flow">children()</main> }

pub view Narrow(children: view()) in Layout { <main class="flow narrow">children()</main> }

// An input and its label. If what's typed is refused, Stet puts the reason after the label, inside
// the div.
pub view Field(label: Str, ...input) {<div><label>{label} <input .../></label></div>}
