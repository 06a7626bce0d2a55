// The state of one rack while it's being played, and the player's moves.
import ./chime { chime }
import ./rules/bell { Zone }
import ./rules/hint
import ./rules/puzzle { Puzzle }
import ./rules/row { Row }
import ./rules/typing
import ./saved
import ./sound/score

// This lets the last bell settle on its hook before the finale starts.
const pause_before_finale = 900ms

pub helper game(puzzle: Puzzle, bells: chime) {
  pub var row = Row(puzzle.rack)
  pub var focused_bell: Int? = none
  var chosen_hook: Int? = none

  pub live solution = @row.solution()
  pub live found = saved.found(puzzle)
  pub live unfound = @row.pairs.filter(pair => not pair.is_among(@found))

  // Where the next bell goes, unless every hook is taken.
  pub live next_hook = if @chosen_hook is some(hook) and @row.hooks[hook] is none {
    some(hook)
  } else {
    @row.hooks.find(none)
  }

  pub fn choose_hook(hook: Int) { @chosen_hook = hook }

  pub fn note_focus(id: Int?) { @focused_bell = id }

  // A bell on the mat goes up, and one that's already up is turned.
  pub fn tap(id: Int) {
    if @row.hook_of(id) is not none {
      turn(id)
    } else if @next_hook is some(hook) {
      hang(id, hook)
    } else {
      strike(id, :middle)
    }
  }

  pub fn hang(id: Int, hook: Int) {
    @row.hang(id, hook)
    after_hanging(id)
  }

  // Returns the bell that now shows the letter, or none if there's no bell or no hook for it.
  pub fn hang_letter(letter: u8) -> Int? {
    hook = try @next_hook
    id = try typing.hang_letter(edit @row, hook, letter)
    after_hanging(id)
    id
  }

  pub fn shift(id: Int, step: Int) {
    hook = (@row.hook_of(id) else return) + step
    if 0 <= hook < @row.hooks.size { hang(id, hook) }
  }

  pub fn turn(id: Int) {
    @row.turn(id)
    strike(id, :edge)
    after_move()
  }

  pub fn take_down(id: Int) {
    if @row.hook_of(id) is none { return }
    @row.take_down(id)
    after_move()
  }

  pub fn take_back() {
    if @row.hooks.filter_map(held => held).last() is some(id) { take_down(id) }
  }

  pub fn clear() {
    for id in @row.rack.ids() { take_down(id) }
    @chosen_hook = none
  }

  pub fn give_hint() {
    id = hint.give(edit @row, @found) else return
    saved.note_hint(puzzle)
    after_hanging(id)
  }

  fn after_hanging(id: Int) {
    @chosen_hook = none
    strike(id, :middle)
    after_move()
  }

  // Whatever was playing is no longer what the row spells.
  fn after_move() {
    bells.hush()
    pair = @solution else return
    saved.note_pair(puzzle, pair)
    bells.perform(@row, score.finale(@row), after: pause_before_finale)
  }

  pub fn strike(id: Int, zone: Zone) { bells.strike(@row, id, zone) }

  pub fn play_reading(zone: Zone) { bells.perform(@row, score.melody(@row, zone)) }

  pub fn play_finale() { bells.perform(@row, score.finale(@row)) }
}
