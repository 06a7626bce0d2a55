// Strikes a rack's bells, and remembers the blows so that the stage can show them.
import storage
import ./rules/bell { Zone }
import ./rules/row { Row }
import ./sound/score { Beat }
import ./sound/speaker { Speaker }
import ./sound/tuning

live muting = storage.slot("muted", false)
pub live is_muted = @muting.value

pub fn toggle_sound() { @muting.set(not @is_muted) }

// `count` is how many blows the bell has had, with this one.
pub data Blow { key count: Int, zone: Zone }

pub helper chime(bell_count: Int) {
  // Each bell's last two blows, since both of its notes may be struck at once.
  pub var blows = List.filled(bell_count, List<Blow>())

  // Where the music has got to, while there's any.
  pub var beat: Beat? = none

  pub fn strike(row: Row, id: Int, zone: Zone) {
    edit recent = @blows[id]
    recent.push(Blow { count: (recent.last()?.count else 0) + 1, zone })
    if recent.size > 2 { recent.remove(0) }
    if not @is_muted {
      Speaker.play(tuning.note(id, bell_count, zone), pan(row, id))
    }
  }

  pub action perform(take row: Row, take beats: List<Beat>, after: Duration = 0s) {
    restart if running

    @beat = none
    await sleep(after)
    for next in beats {
      @beat = next
      if row.hooks[next.hook] is some(id) {
        for zone in Zone.all {
          if next.part.has(zone) { strike(row, id, zone) }
        }
      }

      await sleep(next.length)
    }

    @beat = none
  }

  pub fn hush() {
    perform.stop()
    @beat = none
  }
}

// A bell is heard from the side that it hangs on.
fn pan(row: Row, id: Int) -> F64 {
  hook = row.hook_of(id) else return 0.0
  F64(hook) / F64(row.hooks.size - 1) - 0.5
}
