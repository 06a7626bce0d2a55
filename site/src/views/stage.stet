// The frame, the two readings below it, the mat, and the bells that move between them.
import icons { Icon }
import ../chime { Blow, chime }
import ../game { game }
import ../rules/bell { Zone }
import ./bell_art
import ./carrying { carry }
import ./readings { Reading }
import ./staff { Staff }
import ./wording

// How the loose bells lie on a phone. A wider window always has the short line's layout.
type MatLayout = short_line | long_line | two_lines

// More bells than this would be too small to read in the short line, which draws them scaled down.
const most_in_short_line = 4

// The long line draws its bells nearly full size, and stage.css gives it the width for this many.
const most_in_long_line = 6

fn mat_layout(bell_count: Int, is_daily: Bool) -> MatLayout {
  if bell_count <= most_in_short_line { return :short_line }

  // A daily rack has more below its stage, which leaves no height for two lines. Only with seven
  // bells is the whole stage small enough for them.
  if is_daily and bell_count <= most_in_long_line { :long_line } else { :two_lines }
}

pub view Stage(play: game, bells: chime, is_daily: Bool) {
  live hand = carry(play)
  live layout = mat_layout(play.row.rack.bells.size, is_daily)

  <div
    class="stage"
    class.solved={play.solution is not none}
    class.long-line={@layout == :long_line}
    class.two-lines={@layout == :two_lines}
    style.--hooks={play.row.hooks.size}
    style.--bells={play.row.rack.bells.size}
  >
    <bell_art.Bronze/>
    <div class="frame">
      <div class="beam"></div>
      <div class="hooks">
        for hook, held in play.row.hooks key hook {
          <Hook play={play} hook={hook} held={held} is_target={@hand.landing == :hook(hook)}/>
        }
      </div>
    </div>
    <div class="plinth">
      for zone in Zone.all { <Reading play={play} zone={zone} beat={bells.beat}/> }
    </div>
    <div class="mat">
      if play.solution is not none { <Staff row={play.row} beat={bells.beat}/> }
    </div>
    for id in play.row.rack.ids() {
      <Bell play={play} hand={@hand} id={id} blows={bells.blows[id]}/>
    }
  </div>
}

view Hook(play: game, hook: Int, held: Int?, is_target: Bool) {
  <div class="hook" class.target={is_target}>
    if held is some(id) {
      <button
        class="plain release"
        aria-label="Take down the bell on hook {hook + 1}"
        on.click={play.take_down(id)}
      >
        <Icon name={icons.x}/>
      </button>
    } else {
      <button
        class="plain vacancy"
        aria-label="Use hook {hook + 1} next"
        aria-pressed={play.next_hook == hook}
        on.click={play.choose_hook(hook)}
      >
        <bell_art.Outline/>
      </button>
    }
  </div>
}

// A bell is the same element wherever it is, so it glides from place to place and keeps the focus.
view Bell(play: game, hand: carry, id: Int, blows: [Blow]) {
  live hook = play.row.hook_of(id)
  live is_carried = hand.bell == id
  live is_left_over = @hook is none and play.solution is not none
  live place = match @hook {
    some(at) => from_center(at, play.row.hooks.size)
    none if @is_left_over => from_center(play.row.hooks.size, play.row.rack.bells.size)
    none => from_center(id, play.row.rack.bells.size)
  }

  live folded = in_two_lines(id, play.row.rack.bells.size)

  <button
    id="bell-{id}"
    class="plain bell"
    class.hung={@hook is not none}
    class.left-over={@is_left_over}
    class.carried={@is_carried}
    style.translate={if @is_carried { "{hand.offset.x}px {hand.offset.y}px" }}
    style.--place={@place}
    style.--line={@folded.0}
    style.--place-in-line={@folded.1}
    style.--rank={id}
    aria-label={wording.bell_label(play.row, id)}
    on.focus={play.note_focus(id)}
    on.blur={play.note_focus(none)}
    on.pointerdown={hand.press(id, event)}
    on.click={play.tap(id)}
  >
    <bell_art.Picture bell={play.row.rack.bells[id]} is_turned={play.row.turns[id]} blows={blows}/>
    if @is_left_over { <span class="tag">"decoy"</span> }
  </button>
}

fn from_center(position: Int, count: Int) -> F64 { F64(position) - F64(count - 1) / 2.0 }

// Which of two lines a position is in, and how far from that line's center.
fn in_two_lines(position: Int, count: Int) -> (Int, F64) {
  first_line = count.ceil_div(2)
  if position < first_line { return (0, from_center(position, first_line)) }
  (1, from_center(position - first_line, count - first_line))
}
