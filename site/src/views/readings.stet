// What the row spells in one zone, with each letter below the bell that gives it.
import icons { Icon }
import ../game { game }
import ../rules/bell { Zone }
import ../sound/score { Beat }
import ./wording { capital }

pub view Reading(play: game, zone: Zone, beat: Beat?) {
  live is_word = play.row.word(zone) is not none

  <div
    class="reading {zone.name}"
    class.word={@is_word}
    role="group"
    aria-label="{zone.label} reading"
  >
    <button
      class="ghost small name"
      aria-label="Play the {zone.name} reading"
      disabled={play.row.is_empty()}
      on.click={play.play_reading(zone)}
    >
      <Icon name={icons.play}/>
      {zone.label}
    </button>
    <div class="tiles">
      for hook, letter in play.row.reading(zone) key hook {
        <button
          class="plain tile"
          class.sounding={beat is some(now) and now.strikes(hook, zone)}
          title="Strike the {zone.name} of the bell on hook {hook + 1}"
          disabled={letter is none}
          on.click={if play.row.hooks[hook] is some(id) { play.strike(id, zone) }}
        >
          {letter.map(capital) else "·"}
        </button>
      }
    </div>
    <span class="verdict">
      if @is_word {
        <Icon name={icons.check}/>
        "a word"
      } else if play.row.is_full() {
        "not listed"
      }
    </span>
  </div>
}
