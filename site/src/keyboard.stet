// Plays a rack from the keyboard.
import widgets/shortcuts { Command }
import ./game { game }

// Only the moves that go along the row repeat while their key is held.
pub table Move | repeats: Bool {
  take_back    | true
  hint         | false
  left         | true
  right        | true
  turn         | false
  take_down    | false
}

const row_commands: List<Command<Move>> = [
  Command { id: :take_back, label: "Take down the last bell", keys: "backspace" },
  Command { id: :hint, label: "Ask for a hint", keys: "?" },
]

// These apply to the hanging bell that has the focus. Without one, the arrows scroll the page.
const bell_commands: List<Command<Move>> = [
  Command { id: :left, label: "Move this bell left", keys: "left" },
  Command { id: :right, label: "Move it right", keys: "right" },
  Command { id: :turn, label: "Swap its letters", keys: "up" },
  Command { id: :take_down, label: "Take it down", keys: "down" },
]

pub const commands = bell_commands + row_commands

pub helper keyboard(play: game) {
  var listener = shortcuts.Listener()

  // The bell that a letter gave the focus to, until the player moves the focus or clicks.
  var typed_bell: Int? = none

  // A window that's left and come back to gives the focus to the same bell again.
  pub fn note_focus() {
    if play.focused_bell != @typed_bell { @typed_bell = none }
  }

  pub fn note_click() { @typed_bell = none }

  pub fn press(key: KeyEvent) {
    if letter_of(key) is some(letter) {
      key.prevent_default()
      id = play.hang_letter(letter) else return
      @typed_bell = id
      Window.focus("bell-{id}")
      return
    }

    // People end a word with these, and don't mean to press its last bell.
    if @typed_bell is not none and key.key is "Enter" | " " {
      key.prevent_default()
      return
    }

    focused = play.focused_bell
    is_hanging = focused is some(id) and play.row.hook_of(id) is not none
    move = @listener.press(key, if is_hanging { commands } else { row_commands }) else return
    if key.repeat and not move.repeats { return }
    match (move, focused) {
      (:take_back, _) => play.take_back()
      (:hint, _) => play.give_hint()
      (:left, some(id)) => play.shift(id, -1)
      (:right, some(id)) => play.shift(id, 1)
      (:turn, some(id)) => play.turn(id)
      (:take_down, some(id)) => play.take_down(id)
      (_, none) => {}
    }
  }
}

fn letter_of(key: KeyEvent) -> u8? {
  if key.ctrl or key.meta or key.alt or key.repeat or key.key.size != 1 { return none }
  letter = key.key.lower_ascii()[0]
  if letter is 'a'..='z' { letter } else { none }
}
