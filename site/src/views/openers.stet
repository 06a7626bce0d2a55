// Every link or button that opens a rack is one of these, so that a second press takes no hint.
// The caller's own `on.click`, which may close a dialog, runs after the press has been noted.
import ../presses

pub view RackLink(to: Href, children: view(), ...a) {
  <a href={to} on.click={presses.note_opening(event)} ...>children()</a>
}

pub view RackButton(children: view(), ...button) {
  <button on.click={presses.note_opening(event)} ...>children()</button>
}
