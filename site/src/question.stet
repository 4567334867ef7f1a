// What the page's warnings share: how far the server's answer has got, and the question round it.
//
//                     While waiting        If it can't be had   If the time won't do
//   A hold            says so, and waits   says so              (that isn't checked)
//   A cancellation    says so, and waits   says so              gives the reason
//   An early closing  isn't asked yet      says so              gives the reason
//   "Close now"       says nothing         says so              (that isn't checked)
//
// None of them forbids anything, and each keeps up with the time and with others' reports.
import calls { CallError }
import widgets/dialog

pub type Finding<T> = waiting | found(T) | unknown | refused(Text)

// Takes a query's last result and its failure. A result stays up if the signal then goes, but not
// if the server now says that the call makes no sense, as when its time has passed.
pub fn finding_of<T: Copy>(result: T?, failure: CallError?) -> Finding<T> {
  if failure is some(refusal) and refusal.kind is :invalid { return :refused(refusal.message) }
  if result is some(found) { return :found(found) }
  if failure is none { :waiting } else { :unknown }
}

// `unknown` follows "The page couldn't find out", and `waiting` follows "Finding out".
pub view FindingText<T: Copy + Owned>(
  finding: Finding<T>,
  unknown: Str,
  waiting: Str? = none,
  found: view(T),
) {
  match finding {
    :waiting => if waiting is some(words) { <p class="muted">"Finding out {words}…"</p> }
    :found(result) => found(result)
    :unknown => <p class="alert warning">"The page couldn't find out {unknown}."</p>
    :refused(reason) => <p class="alert danger">{reason}</p>
  }
}

// Its children are its heading and its warning. Nobody can agree while that's waiting.
pub view Question(
  label: Str,
  accept: Str,
  decline: Str = "Go back",
  is_destructive: Bool = true,
  is_waiting: Bool = false,
  children: view(),
  on.accept,
  on.decline,
) {
  <dialog.AlertDialog aria-label={label} on.close={on.decline()}>
    <div class="stack">
      children()
      <footer class="row">
        <button autofocus on.click={on.decline()}>{decline}</button>
        <button
          class="{if is_destructive { "danger" } else { "primary" }} end"
          disabled={is_waiting}
          on.click={await on.accept()}
        >
          {accept}
        </button>
      </footer>
    </div>
  </dialog.AlertDialog>
}
