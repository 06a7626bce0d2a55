// What the row spells in one zone, with each letter below the bell that gives it.
import icons { Icon }
import ../game { game }
import ../rules/bell { Zone }
import ./wording { capital }

pub view Reading(play: game, zone: Zone) {
  live is_word = play.row.word(zone) is not none

  <div
    class="reading {zone.name}"
    class.word={@is_word}
    role="group"
    aria-label="{zone.label} reading"
  >
    <span class="name">{zone.label}</span>
    <div class="tiles">
      for hook, letter in play.row.reading(zone) key hook {
        <span class="tile">{letter.map(capital) else "·"}</span>
      }
    </div>
    <span class="verdict">
      if @is_word {
        <Icon name={icons.check}/>
        "a word"
      } else if play.row.is_full() {
        "not listed"
      }
    </span>
  </div>
}
