// A word puzzle that's played on two-tone bronze bells.
import icons { Icon }
import router
import time { Date }
import ./links
import ./rules/daily
import ./rules/days { Day, Refusal }
import ./rules/levels { Level }
import ./rules/puzzle { Puzzle }
import ./saved
import ./sound/speaker { BrowserSpeaker, Speaker }
import ./today
import ./views/board { Board }
import ./views/calendar { Calendar }
import ./views/dead_end { ClosedDay, DeadEnd }
import ./views/openers { RackButton, RackLink }
import ./views/share { Share }
import ./views/wording

with Speaker = BrowserSpeaker {}

view Page(rack: Int = 0, bells: Text? = none, decoy: Bool = false, clue: Text = "") at "/" {
  if bells is some(code) {
    <CastRack key={(code, decoy)} code={code} decoy_flag={decoy} clue={clue}/>
  } else if router.query("day") is some(written) {
    // A parameter would take an empty day for none, and the page wouldn't say what's wrong with it.
    <DayAt written={written}/>
  } else if levels.find(rack) is some(level) {
    <NumberedRack key={level.number} level={level}/>
  } else {
    <Resume/>
  }
}

view NotFound() at else { <DeadEnd/> }

// Moves to the address of the first unsolved rack, or else of today's, so that Back and a reload
// return to that rack.
view Resume() {
  task move_on {
    match (saved.progress.level_after(0), today.day) {
      (some(level), _) => router.replace(links.address_of_level(level.number))
      (none, some(day)) => router.replace(links.address_of_day(day))
      (none, none) => router.replace(links.address_of_level(1))
    }
  }
}

view NumberedRack(level: Level) {
  <Board puzzle={level.puzzle} heading="Rack {level.number} · {level.hall.title}">
    view onward() {
      if saved.progress.level_after(level.number) is some(next) {
        <RackLink class="button primary" to={links.address_of_level(next.number)}>
          "Next rack"<Icon name={icons.arrow_right}/>
        </RackLink>
      } else {
        <AnotherRack like={level.puzzle} label="All {levels.all.size} solved! Cast another"/>
      }
    }
  </Board>
}

type Opening = open(Day) | closed(Refusal)

fn try_opening(written: Str, date: Date) -> Opening {
  :open(days.to_open(written, date) catch refusal { return :closed(refusal) })
}

view DayAt(written: Str) {
  match try_opening(written, today.date) {
    :open(day) => <DailyRack key={day} day={day}/>
    :closed(refusal) => <ClosedDay refusal={refusal}/>
  }
}

view DailyRack(day: Day) {
  var shows_calendar = false
  live puzzle = daily.puzzle_for(day)

  <Board puzzle={@puzzle} heading="Day {day} · {wording.long_date(day)}">
    view onward() {
      <Share day={day}/>
      <button class="primary" on.click={@shows_calendar = true}>
        "Calendar"<Icon name={icons.arrow_right}/>
      </button>
      if @shows_calendar {
        <Calendar current={@puzzle} on.close={@shows_calendar = false}/>
      }
    }
  </Board>
}

view CastRack(code: Str, decoy_flag: Bool, clue: Str) {
  live found = links.puzzle_at(code, decoy_flag, clue)

  if @found is some(puzzle) {
    <Board puzzle={puzzle} heading="From the foundry">
      view onward() { <AnotherRack like={puzzle} label="Cast another"/> }
    </Board>
  } else {
    <DeadEnd/>
  }
}

view AnotherRack(like: Puzzle, label: Str) {
  <RackButton
    class="primary"
    on.click={links.go_to_random_rack(like.rack.hook_count, like.rack.decoy is not none, like)}
  >
    {label}<Icon name={icons.arrow_right}/>
  </RackButton>
}
