// A word puzzle that's played on two-tone bronze bells.
import icons { Icon }
import router
import ./rules/levels { Level }
import ./saved
import ./sound/speaker { BrowserSpeaker, Speaker }
import ./views/board { Board }

with Speaker = BrowserSpeaker {}

view Page(rack: Int? = none) at "/" {
  if levels.find(rack else 0) is some(level) {
    <NumberedRack key={level.number} level={level}/>
  } else {
    <Resume/>
  }
}

// Moves to the address of the first unsolved rack, so that Back and a reload return to that rack.
view Resume() {
  task move_on {
    level = saved.progress.level_after(0) else levels.all[0]
    router.replace("/?rack={level.number}")
  }
}

view NumberedRack(level: Level) {
  <Board puzzle={level.puzzle} heading="Rack {level.number} · {level.hall.title}">
    view onward() {
      if saved.progress.level_after(level.number) is some(next) {
        <a class="button primary" href="/?rack={next.number}">
          "Next rack"<Icon name={icons.arrow_right}/>
        </a>
      }
    }
  </Board>
}
