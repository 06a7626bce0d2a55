// Plays random moves on the page and on a plain model of it, and compares all that's shown.
import random
import test_tabs { BrowserTab, css, open_tab }
import ../helpers { QuietSpeaker, bell_on_show, press_keys, readings, status }
import ../rules/words
import ../sound/speaker { Speaker }

with test_tabs, Speaker = QuietSpeaker {}

// The number picks a bell, a hook or a pair, counting round.
type Move =
  | tap(Int)
  | choose(Int)
  | take_down(Int)
  | left(Int)
  | right(Int)
  | spell(Int)
  | letter(Int)
  | hint
  | clear

// Opening a tab costs far more than a move does, so the tests play a few long games.
fn random_moves(seed: Int) -> List<Move> {
  var rng = random.new(seed), moves = List<Move>()
  for _ in 0..100 {
    n = rng.below(12)
    choices: List<Move> = [
      :tap(n),
      :tap(n),
      :tap(n),
      :choose(n),
      :take_down(n),
      :left(n),
      :right(n),
      :spell(n),
      :letter(n),
      :hint,
      :clear,
    ]
    moves.push(choices[rng.below(choices.size)])
  }

  moves
}

data Model {
  // Each bell's two letters, with the one in the middle first.
  faces: List<Text>,
  hooks: List<Int?>,
  chosen: Int? = none,
  // For each hook, whether its bell is as a letter left it.
  is_typed: List<Bool>,
  // The bell that has the focus, if a typed letter put it there.
  typed_focus: Int? = none,
  finds: List<(Text, Text)> = [],
}

fn Model.reading(self, side: Int) -> Text {
  @hooks.map(held => if held is some(id) { Text(@faces[id][side..side + 1]) } else { "·" }).join("")
}

fn Model.is_word(self, side: Int) -> Bool { words.has(@reading(side).lower_ascii()) }

fn Model.is_solved(self) -> Bool { @is_word(0) and @is_word(1) }

fn Model.next_hook(self) -> Int? {
  if @chosen is some(hook) and @hooks[hook] is none { hook } else { @hooks.find(none) }
}

fn Model.note_find(edit self) {
  (middle, edge) = (@reading(0), @reading(1))
  if @is_solved() and not @finds.has((middle, edge)) and not @finds.has((edge, middle)) {
    @finds.push((middle, edge))
  }
}

fn click(tab: BrowserTab, edit model: Model, label: Str) {
  tab.click(label)
  model.typed_focus = none
}

fn tap(tab: BrowserTab, edit model: Model, id: Int) {
  if model.typed_focus == id { press_keys(tab, "tab shift+tab") }

  model.typed_focus = none
  tab.press_in(css("#bell-{id}"), "enter")
  if model.hooks.has(some(id)) {
    model.faces[id] = model.faces[id][1..] + model.faces[id][..1]
  } else if model.next_hook() is some(hook) {
    model.hooks[hook] = id
    model.chosen = none
  }

  if model.hooks.find(some(id)) is some(hook) { model.is_typed[hook] = false }
  model.note_find()
}

fn shift(tab: BrowserTab, edit model: Model, hook: Int, step: Int) {
  id = model.hooks[hook] else return
  tab.press_in(css("#bell-{id}"), if step < 0 { "left" } else { "right" })
  if model.typed_focus != id { model.typed_focus = none }
  if 0 <= hook + step < model.hooks.size {
    model.is_typed[hook] = false
    model.is_typed[hook + step] = false
    model.hooks.swap(hook, hook + step)
    model.chosen = none
    model.note_find()
  }
}

fn clear(tab: BrowserTab, edit model: Model) {
  if model.hooks.all(held => held is none) { return }
  click(tab, edit model, "Clear")
  model.hooks.fill(none)
  model.chosen = none
}

// Moves at random would seldom solve a rack, so this one hangs a whole pair.
fn spell(tab: BrowserTab, edit model: Model, middle: Str, edge: Str) {
  clear(tab, edit model)
  while model.next_hook() is some(hook) {
    (one, other) = (middle[hook..hook + 1], edge[hook..hook + 1])
    id = model.faces.find("{one}{other}")
      else model.faces.find("{other}{one}")
      else panic("no bell")
    tap(tab, edit model, id)
    if model.faces[id] != "{one}{other}" { tap(tab, edit model, id) }
  }
}

// The page picks the bells for a letter or a hint, so the model copies the row from it, and works
// out the rest. A letter may change only the next hook, and which typed bells give the others.
fn hang_by_key(tab: BrowserTab, edit model: Model, key: Str) {
  before = readings(tab)
  tab.press(key)
  if readings(tab) == before { return }

  faces = faces_on_show(tab)
  hooks = List.filled_by(model.hooks.size, hook => bell_on_show(tab, hook))
  for hook, held in hooks {
    was = model.hooks[hook]
    is_changed = held != was or (held is some(id) and faces[id] != model.faces[id])
    if key != "?" {
      letter = if model.next_hook() == hook {
        some(key.upper_ascii())
      } else {
        was.map(id => Text(model.faces[id][..1]))
      }

      expect held.map(id => Text(faces[id][..1])) == letter
      expect not is_changed or was is none or model.is_typed[hook]
    }

    if is_changed { model.is_typed[hook] = key != "?" }
  }

  if key != "?" and model.next_hook() is some(hook) { model.typed_focus = hooks[hook] }
  model.faces = faces
  model.hooks = hooks
  model.chosen = none
  model.note_find()
}

fn make(move: Move, tab: BrowserTab, edit model: Model, pairs: [(Str, Str)]) {
  hook_count = model.hooks.size
  match move {
    :tap(n) => tap(tab, edit model, n % model.faces.size)
    :choose(n) => if model.hooks[n % hook_count] is none {
      click(tab, edit model, "Use hook {n % hook_count + 1} next")
      model.chosen = n % hook_count
    }
    :take_down(n) => if model.hooks[n % hook_count] is not none {
      click(tab, edit model, "Take down the bell on hook {n % hook_count + 1}")
      model.hooks[n % hook_count] = none
    }
    :left(n) => shift(tab, edit model, n % hook_count, -1)
    :right(n) => shift(tab, edit model, n % hook_count, 1)
    :spell(n) => spell(tab, edit model, pairs[n % pairs.size].0, pairs[n % pairs.size].1)
    :letter(n) => hang_by_key(tab, edit model, model.faces[n % model.faces.size][..1].lower_ascii())
    :hint => hang_by_key(tab, edit model, "?")
    :clear => clear(tab, edit model)
  }
}

fn letters(tab: BrowserTab, zone: Str) -> List<Text> { tab.texts(css(".bell .letter.at-{zone}")) }

fn faces_on_show(tab: BrowserTab) -> List<Text> {
  (middles, edges) = (letters(tab, "middle"), letters(tab, "edge"))
  List.filled_by(middles.size, id => middles[id] + edges[id])
}

fn expect_to_show(tab: BrowserTab, model: Model) {
  expect readings(tab) == "{model.reading(0)} {model.reading(1)}"
  for side, zone in ["middle", "edge"] {
    expect letters(tab, zone) == model.faces.map(face => Text(face[side..side + 1]))
    expect tab.is_visible(css(".{zone} .verdict", text: "a word")) == model.is_word(side)
  }

  if model.next_hook() is some(hook) {
    expect tab.name_of(css(".vacancy[aria-pressed=true]")) == "Use hook {hook + 1} next"
  }

  is_solved = model.is_solved()
  expect status(tab).ends_with("ring true.") == is_solved
  expect tab.is_visible("Replay") == is_solved and tab.is_visible("Hint") == not is_solved
  expect tab.is_visible("decoy") == (is_solved and model.faces.size > model.hooks.size)
  expect tab.texts(css(".finds li:not(.unfound)")) == model.finds.map(it => "{it.0} / {it.1}")
  expect tab.is_visible("Next rack") == not model.finds.is_empty()
}

fn play(address: Str, pairs: [(Str, Str)], moves: [Move]) {
  tab = open_tab(address)
  hook_count = pairs[0].0.size
  var model = Model {
    faces: faces_on_show(tab),
    hooks: List<Int?>.filled(hook_count, none),
    is_typed: List.filled(hook_count, false),
  }

  for move in moves {
    make(move, tab, edit model, pairs)
    expect_to_show(tab, model)
    if model.typed_focus is none { continue }
    for key in ["enter", "space"] {
      tab.press(key)
      expect_to_show(tab, model)
    }
  }
}

test "a rack with two pairs agrees with the model" {
  set_time_limit(120s)
  moves = random_moves(each(0..3))
  play("/?rack=4", [("WARM", "COLD"), ("COLD", "WARM"), ("WORD", "CALM")], moves)
}

test "a rack with a decoy agrees with the model" {
  set_time_limit(120s)
  moves = random_moves(each(0..3))
  play("/?rack=13", [("OLD", "NEW"), ("NEW", "OLD"), ("OLS", "NEW")], moves)
}

test "a chosen hook is forgotten once a bell is hung, or the row is cleared" {
  play(
    "/?rack=4",
    [("WARM", "COLD")],
    [:choose(2), :tap(0), :take_down(2), :tap(1), :choose(3), :clear],
  )
}
