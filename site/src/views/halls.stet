// Every numbered rack, hall by hall, with how far the player has got.
import icons { Icon }
import ../links
import ../rules/levels { Hall, Level }
import ../rules/progress { Standing }
import ../rules/puzzle { Puzzle }
import ../saved
import ./openers { RackLink }

pub view Halls(current: Puzzle, on.choose) {
  live solved_count = levels.all.size - saved.progress.unsolved_levels().size

  <p class="tally">
    "{@solved_count} of {levels.all.size} solved. A star marks a rack that you solved without a hint."
  </p>
  for hall in Hall.all {
    <section>
      <h3>{hall.title} <small>{hall.about}</small></h3>
      <div class="racks">
        for level in levels.all if level.hall == hall {
          <LevelLink level={level} is_current={current == level.puzzle} on.choose={on.choose()}/>
        }
      </div>
    </section>
  }
}

table describe(standing: Standing) -> Str {
  :unsolved       => "unsolved"
  :solved         => "solved"
  :solved_unaided => "solved without a hint"
}

view LevelLink(level: Level, is_current: Bool, on.choose) {
  live standing = saved.progress.standing(level.puzzle)

  <RackLink
    to={links.address_of_level(level.number)}
    class="level"
    class.solved={@standing != :unsolved}
    aria-label="Rack {level.number}, {describe(@standing)}"
    aria-current={if is_current { "page" }}
    on.click={on.choose()}
  >
    <span class="count">
      {level.number}
      if @standing == :solved_unaided { <Icon name={icons.star}/> }
    </span>
    if saved.progress.found(level.puzzle).first() is some(pair) {
      <span class="middle">{pair.middle}</span>
      <span class="edge">{pair.edge}</span>
    } else {
      blanks = "·".repeat(level.puzzle.rack.hook_count)
      <span>{blanks}</span>
      <span>{blanks}</span>
    }
  </RackLink>
}
