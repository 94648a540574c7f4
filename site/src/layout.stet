// What goes around every screen, and around those that need no account.
import drafts
import icons { Icon }
import widgets/dialog
import widgets/toasts
import ./sign_in { SignInAgain }

pub view Layout(children: view()) {
  <title>"Ask Before They Retire"</title>
  if Server.session_ended { <SignInAgain/> }

  // An invisible screen keeps its typing and its scroll position.
  <div class.signed-out={Server.session_ended}>
    children()
    <drafts.UnsavedDrafts/>
    <dialog.ConfirmDialog/>
    <toasts.ToastList/>
  </div>

  // The last title wins, and the screen's may be private.
  if Server.session_ended { <title>"Sign in again"</title> }
}

// Goes around signing in, choosing a password, and errors.
pub view Doorway(children: view()) {
  <div class="doorway">
    <aside class="dark">
      <p class="wordmark"><Icon name={icons.aperture}/>"Ask Before They Retire"</p>
      <p class="motto">"Some things are only known by feel."</p>
      <p>
        "The workshop's questions, in order of how soon the last person who can answer them will leave."
      </p>
    </aside>
    <main class="stack">children()</main>
  </div>
}

// An input and its label. If what's typed is refused, Stet puts the reason after the label, inside
// the div.
pub view Field(label: Str, ...input) {<div><label>{label} <input .../></label></div>}

// This isn't `type="email"`, in which Chromium turns großoptik.de into grossoptik.de.
pub view EmailField(label: Str, ...input) {
  <Field
    label={label}
    name="email"
    inputmode="email"
    autocapitalize="none"
    autocorrect="off"
    spellcheck="false"
    pattern="[^@]+@[^@]+"
    title="An email address, such as ann@example.com"
    required
    ...
  />
}

pub view TextField(label: Str, ...textarea) {
  <div><label>{label} <textarea ...></textarea></label></div>
}
