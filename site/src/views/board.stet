// The screen on which a rack is played: its clue, its stage and its buttons.
import icons { Icon }
import ../chime { chime }
import ../game { game }
import ../keyboard { keyboard }
import ../presses
import ../rules/puzzle { Puzzle }
import ./stage { Stage }
import ./top_bar { TopBar }
import ./wording

// `onward` draws the way on from this rack, once it has been solved.
pub view Board(puzzle: Puzzle, heading: Str, onward: view()) {
  live bells = chime(puzzle.rack.bells.size)
  live play = game(puzzle, @bells)
  live keys = keyboard(@play)

  live is_daily = puzzle.source is :daily(_)

  // Only the page's outermost element hears keys when nothing has the focus.
  <div
    class="app dark"
    role="presentation"
    on.keydown={@keys.press(event)}
    on.focusin={@keys.note_focus()}
    on.click={@keys.note_click()}
  >
    <TopBar puzzle={puzzle}/>
    <main>
      <hgroup>
        <p class="heading">{heading}</p>
        <h2>{puzzle.clue}</h2>
      </hgroup>
      <Stage play={@play} bells={@bells} is_daily={@is_daily}/>
      <footer class.daily={@is_daily}>
        <div role="status">
          <p class="status-line">{wording.status(@play.row)}</p>
          <p class="advice">{wording.advice(@play.row, @play.unfound.size)}</p>
        </div>
        <div class="row">
          <Buttons play={@play}/>
          if not @play.found.is_empty() { onward() }
        </div>
        <Finds play={@play}/>
      </footer>
    </main>
  </div>
}

view Buttons(play: game) {
  fn ask_for_hint(click: PointerEvent) {
    if presses.finish(click) is some(press) and presses.is_repeat(press) { return }
    play.give_hint()
  }

  <button disabled={play.row.is_empty()} on.click={play.clear()}>
    <Icon name={icons.rotate_ccw}/>
    "Clear"
  </button>
  if play.solution is none {
    <button on.pointerdown={presses.begin(event)} on.click={ask_for_hint(event)}>
      <Icon name={icons.lightbulb}/>"Hint"
    </button>
  } else {
    <button on.click={play.play_finale()}><Icon name={icons.music}/>"Replay"</button>
  }
}

view Finds(play: game) {
  <ul class="finds" aria-label="Pairs">
    if not play.found.is_empty() {
      for pair in play.found key pair { <li>{wording.pair_name(pair)}</li> }
      for pair in play.unfound key pair {
        <li class="unfound" aria-label="A pair that's still hidden">"?"</li>
      }
    }
  </ul>
}
