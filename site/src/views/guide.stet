// The rules, and where they come from.
import widgets/shortcuts
import ../keyboard
import ../rules/bell { Bell }
import ./bell_art

const example = [
  Bell { middle: 's', edge: 'i' },
  Bell { middle: 'u', edge: 'c' },
  Bell { middle: 'n', edge: 'e' },
]

pub view Guide() {
  <p>
    "Some ancient Chinese bells sound one note when they're struck in the middle, and another at "
    "the edge. These bear a letter for each note."
  </p>
  <figure>
    for bell in example key bell {
      <div><bell_art.Picture bell={bell} is_turned={false} blows={[]}/></div>
    }
    <figcaption>
      <b class="middle">"SUN"</b>" in the middle,"<br/><b class="edge">"ICE"</b>" at the edge."
    </figcaption>
  </figure>
  <ul>
    <li>"Hang a bell on every hook, so that both readings are words."</li>
    <li>"Tap a hanging bell to swap its letters, and drag it to move it."</li>
    <li>
      "The clue points to one pair, but any two words in the built-in list will do, either way round."
    </li>
    <li>"Later racks have one bell too many. It never fits any pair."</li>
  </ul>
  <div class="wide-only">
    <h3>"At a keyboard"</h3>
    <p>
      "Type a letter to hang a bell with that letter in the middle. Bells that you've typed may be "
      "exchanged to free one for the next letter, or to solve the rack on the last, so typing "
      "either word on an empty rack is enough. That costs no star. A bell that you or a hint moved "
      "or turned stays as it is."
    </p>
    <shortcuts.Sheet commands={keyboard.commands}/>
  </div>
}
