// A word puzzle that's played on two-tone bronze bells.
import icons { Icon }
import router
import ./links
import ./rules/levels { Level }
import ./rules/puzzle { Puzzle }
import ./saved
import ./sound/speaker { BrowserSpeaker, Speaker }
import ./views/board { Board }
import ./views/dead_end { DeadEnd }

with Speaker = BrowserSpeaker {}

view Page(rack: Int = 0, bells: Text? = none, decoy: Bool = false, clue: Text = "") at "/" {
  if bells is some(code) {
    <CastRack key={(code, decoy)} code={code} clue={clue} wants_decoy={decoy}/>
  } else if levels.find(rack) is some(level) {
    <NumberedRack key={level.number} level={level}/>
  } else {
    <Resume/>
  }
}

view NotFound() at else { <DeadEnd/> }

// Moves to the address of the first unsolved rack, so that Back and a reload return to that rack.
view Resume() {
  task move_on {
    level = saved.progress.level_after(0) else levels.all[0]
    router.replace("/?rack={level.number}")
  }
}

view NumberedRack(level: Level) {
  <Board puzzle={level.puzzle} heading="Rack {level.number} · {level.hall.title}">
    view onward() {
      if saved.progress.level_after(level.number) is some(next) {
        <a class="button primary" href="/?rack={next.number}">
          "Next rack"<Icon name={icons.arrow_right}/>
        </a>
      } else {
        <AnotherRack like={level.puzzle} label="All {levels.all.size} solved! Cast another"/>
      }
    }
  </Board>
}

view CastRack(code: Str, clue: Str, wants_decoy: Bool) {
  live found = links.puzzle_at(code, clue, wants_decoy)

  if @found is some(puzzle) {
    <Board puzzle={puzzle} heading="From the foundry">
      view onward() { <AnotherRack like={puzzle} label="Cast another"/> }
    </Board>
  } else {
    <DeadEnd/>
  }
}

view AnotherRack(like: Puzzle, label: Str) {
  <button
    class="primary"
    on.click={links.go_to_random_rack(like.rack.hook_count, like.rack.decoy is not none, like)}
  >
    {label}<Icon name={icons.arrow_right}/>
  </button>
}
