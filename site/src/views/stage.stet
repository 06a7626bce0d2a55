// The frame, the two readings below it, the mat, and the bells that move between them.
import icons { Icon }
import ../game { game }
import ../rules/bell { Zone }
import ./bell_art
import ./readings { Reading }
import ./wording

pub view Stage(play: game) {
  <div
    class="stage"
    class.crowded={play.row.rack.bells.size > 4}
    style.--hooks={play.row.hooks.size}
    style.--bells={play.row.rack.bells.size}
  >
    <bell_art.Bronze/>
    <div class="frame">
      <div class="beam"></div>
      <div class="hooks">
        for hook, held in play.row.hooks key hook { <Hook play={play} hook={hook} held={held}/> }
      </div>
    </div>
    <div class="plinth">
      for zone in Zone.all { <Reading play={play} zone={zone}/> }
    </div>
    <div class="mat"></div>
    for id in play.row.rack.ids() { <Bell play={play} id={id}/> }
  </div>
}

view Hook(play: game, hook: Int, held: Int?) {
  <div class="hook">
    if held is some(id) {
      <button
        class="plain release"
        aria-label="Take down the bell on hook {hook + 1}"
        on.click={play.take_down(id)}
      >
        <Icon name={icons.x}/>
      </button>
    } else {
      <button
        class="plain vacancy"
        aria-label="Use hook {hook + 1} next"
        aria-pressed={play.next_hook == hook}
        on.click={play.choose_hook(hook)}
      >
        <bell_art.Outline/>
      </button>
    }
  </div>
}

// A bell is the same element wherever it is, so it glides from place to place and keeps the focus.
view Bell(play: game, id: Int) {
  live hook = play.row.hook_of(id)
  live place = match @hook {
    some(at) => from_center(at, play.row.hooks.size)
    none => from_center(id, play.row.rack.bells.size)
  }

  live folded = in_two_lines(id, play.row.rack.bells.size)

  <button
    class="plain bell"
    class.hung={@hook is not none}
    style.--place={@place}
    style.--line={@folded.0}
    style.--place-in-line={@folded.1}
    style.--rank={id}
    aria-label={wording.bell_label(play.row, id)}
    on.click={play.tap(id)}
  >
    <bell_art.Picture bell={play.row.rack.bells[id]} is_turned={play.row.turns[id]}/>
  </button>
}

fn from_center(position: Int, count: Int) -> F64 { F64(position) - F64(count - 1) / 2.0 }

// Which of two lines a position is in, and how far from that line's center.
fn in_two_lines(position: Int, count: Int) -> (Int, F64) {
  first_line = count.ceil_div(2)
  if position < first_line { return (0, from_center(position, first_line)) }
  (1, from_center(position - first_line, count - first_line))
}
