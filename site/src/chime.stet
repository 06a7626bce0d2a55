// Strikes a rack's bells, and remembers the blows so that the stage can show them.
import storage
import ./rules/bell { Zone }
import ./rules/row { Row }
import ./sound/score { Beat }
import ./sound/speaker { Speaker }
import ./sound/tuning

live muting = storage.slot("muted", false, on.outside_change: silence_if_muted())
pub live is_muted = @muting.value

pub fn toggle_sound() {
  @muting.set(not @is_muted)
  silence_if_muted()
}

fn silence_if_muted() {
  if @is_muted { Speaker.silence() }
}

// `count` is how many blows the bell has had, with this one.
pub data Blow { key count: Int, zone: Zone }

data Piece { row: Row, beats: List<Beat>, delay: Duration }

pub helper chime(bell_count: Int) {
  // Each bell's last two blows, since both of its notes may be struck at once.
  pub var blows = List.filled(bell_count, List<Blow>())

  // Where the music has got to, while there's any.
  pub var beat: Beat? = none
  var piece: Piece? = none
  var pieces_begun = 0

  pub fn strike(row: Row, id: Int, zone: Zone) {
    edit recent = @blows[id]
    recent.push(Blow { count: (recent.last()?.count else 0) + 1, zone })
    if recent.size > 2 { recent.remove(0) }
    if not @is_muted {
      Speaker.play(tuning.note(id, bell_count, zone), pan(row, id))
    }
  }

  pub fn perform(take row: Row, take beats: List<Beat>, after: Duration = 0s) {
    @piece = Piece { row, beats, delay: after }
    @pieces_begun += 1
    @beat = none
  }

  pub fn hush() {
    @piece = none
    @beat = none
  }

  // This is a task so that it ends with its rack. An action would play on into the next one.
  task play_piece {
    run while @piece is not none
    restart on @pieces_begun

    Piece { row, beats, delay } = @piece else return
    await sleep(delay)
    for next in beats {
      @beat = next
      strike_beat(row, next)
      await sleep(next.length)
    }

    hush()
  }

  fn strike_beat(row: Row, next: Beat) {
    id = row.hooks[next.hook] else return
    for zone in Zone.all {
      if next.part.has(zone) { strike(row, id, zone) }
    }
  }
}

// A bell is heard from the side that it hangs on.
fn pan(row: Row, id: Int) -> F64 {
  hook = row.hook_of(id) else return 0.0
  F64(hook) / F64(row.hooks.size - 1) - 0.5
}
