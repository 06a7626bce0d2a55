// One rack: its clue, its stage and its buttons.
import icons { Icon }
import ../chime { chime }
import ../game { game }
import ../rules/puzzle { Puzzle }
import ./stage { Stage }
import ./wording

pub view Board(puzzle: Puzzle, heading: Str) {
  live bells = chime(puzzle.rack.bells.size)
  live play = game(puzzle, @bells)

  <main>
    <hgroup>
      <p class="heading">{heading}</p>
      <h2>{puzzle.clue}</h2>
    </hgroup>
    <Stage play={@play} bells={@bells}/>
    <footer>
      <div role="status">
        <p class="status-line">{wording.status(@play.row)}</p>
        <p class="advice">{wording.advice(@play.row)}</p>
      </div>
      <div class="row">
        if @play.solution is not none {
          <button on.click={@play.play_finale()}><Icon name={icons.music}/>"Play it again"</button>
        }
        <button disabled={@play.row.is_empty()} on.click={@play.clear()}>
          <Icon name={icons.rotate_ccw}/>
          "Clear"
        </button>
      </div>
    </footer>
  </main>
}
