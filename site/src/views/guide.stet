// The rules, and where they come from.
import widgets/shortcuts
import ../keyboard
import ../rules/bell { Bell }
import ./bell_art

const example = [
  Bell { middle: 's', edge: 'i' },
  Bell { middle: 'u', edge: 'c' },
  Bell { middle: 'n', edge: 'e' },
]

pub view Guide() {
  <p>
    "Some ancient Chinese bells sound one note when they're struck in the middle, and another at "
    "the edge. These bear a letter for each note."
  </p>
  <figure>
    for bell in example key bell {
      <div><bell_art.Picture bell={bell} is_turned={false} blows={[]}/></div>
    }
    <figcaption>
      <b class="middle">"SUN"</b>" in the middle,"<br/><b class="edge">"ICE"</b>" at the edge."
    </figcaption>
  </figure>
  <ul>
    <li>"Hang a bell on every hook, so that both readings are words."</li>
    <li>"Tap a hanging bell to swap its letters, and drag it to move it."</li>
    <li>
      "The clue points to one pair, but any two words in the built-in list will do, either way round."
    </li>
    <li>"Later racks have one bell too many. It never fits any pair."</li>
  </ul>
  <h3>"The daily rack"</h3>
  <ul>
    <li>
      "There's a new rack every day, since Monday 4 January 2027. Daily opens the calendar, where "
      "you can play any day up to today. Each keeps its own finds, hints and star, even when the "
      "racks come round again after 364 days. Once all 24 numbered racks are solved, the page "
      "opens at today's."
    </li>
    <li>
      "Monday and Tuesday have four letters, Wednesday and Thursday five, and Friday and Saturday "
      "six. Tuesday, Thursday and Saturday have a decoy. Sunday is a hunt, with a decoy and at "
      "least three pairs."
    </li>
    <li>
      "A day is on time if you find its first pair on that date, with hints or without, and "
      "otherwise it's late. Your streak is the run of on-time days that ends today, or yesterday "
      "if today isn't solved yet. Your best is the longest run in the calendar."
    </li>
    <li>
      "Share copies a solved day's address, with your pairs, your hints before the first pair, and "
      "your streak up to that day. It gives away no words."
    </li>
    <li>"Today is the date in your device's own time zone. The page trusts the device's clock."</li>
  </ul>
  <div class="wide-only">
    <h3>"At a keyboard"</h3>
    <p>
      "Type a letter to hang a bell with that letter in the middle. Bells that you've typed may be "
      "exchanged to free one for the next letter, or to solve the rack on the last, so typing "
      "either word on an empty rack is enough. That costs no star. A bell that you or a hint moved "
      "or turned stays as it is."
    </p>
    <shortcuts.Sheet commands={keyboard.commands}/>
  </div>
}
