// Casts a rack from the player's own two words, and gives them a link to send to a friend.
import browser
import icons { Icon }
import unicode
import ../links
import ../rules/bell
import ../rules/pair { Pair }
import ../rules/puzzle { DecoyChoice, Puzzle }
import ../rules/rack { Rack, Refusal }
import ../rules/words
import ./openers { RackLink }
import ./wording

type Outcome = cast(Rack, DecoyChoice) | refused(Refusal) | decoy_not_two_letters

data Draft {
  middle: Text = "",
  edge: Text = "",
  clue: Text = "",
  is_decoy_ticked: Bool = false,
  decoy_letters: Text = "",
  has_asked: Bool = false,
}

// There's none if the box is ticked and its field holds something other than two letters.
fn Draft.decoy_choice(self) -> DecoyChoice? {
  if not @is_decoy_ticked { return :no_decoy }
  letters = tidied(@decoy_letters)
  if letters.is_empty() { :by_page } else { :own(try bell.parse(letters)) }
}

// This is outside the view, so that closing the foundry doesn't lose what's been written.
var draft = Draft {}

pub view GiftForm(on.leave) {
  live answer = Pair {
    middle: @draft.middle.trim().lower_ascii(),
    edge: @draft.edge.trim().lower_ascii(),
  }

  live decoy = @draft.decoy_choice()

  // Once it has been asked for, the link follows the fields, so it's never out of date.
  live outcome = try_casting(@answer, @decoy)

  <form on.submit={@draft.has_asked = true}>
    <div class="words">
      <LettersField label="Middle word" letters={edit @draft.middle}/>
      <LettersField label="Edge word" letters={edit @draft.edge}/>
    </div>
    <label>
      "Clue (optional)" <input maxlength={links.longest_clue} value={edit @draft.clue}/>
    </label>
    <div class="row" class.with-letters={@draft.is_decoy_ticked}>
      <label><input type="checkbox" checked={edit @draft.is_decoy_ticked}/>"Slip in a decoy"</label>
      if @draft.is_decoy_ticked {
        <LettersField label="Decoy letters (optional)" letters={edit @draft.decoy_letters}/>
      }
      <button class="end">"Make the link"</button>
    </div>
    if @draft.has_asked {
      match @outcome {
        :refused(refusal) => <Complaint text={explain(refusal)}/>
        :decoy_not_two_letters => <Complaint text="A decoy needs two letters, A to Z."/>
        :cast(made, decoy) => {
          address = links.address_of(@answer, @draft.clue.trim(), decoy)
          <Gift
            key="{address}"
            address={address}
            summary={summary(made, decoy)}
            on.leave={on.leave()}
          />
        }
      }
    }
  </form>
}

view Complaint(text: Str) { <p class="alert warning" role="alert">{text}</p> }

view LettersField(label: Str, edit letters: Text) {
  <label>
    {label} <input
      class="letters"
      autocomplete="off"
      autocapitalize="none"
      spellcheck="false"
      value={edit @letters}
    />
  </label>
}

view Gift(address: Href, summary: Str, on.leave) {
  var link = "{window.location.origin}{address}"
  var notice = ""

  action copy_link() {
    skip if running

    @notice = if await Clipboard.write(@link) {
      "Copied."
    } else {
      "Select the link to copy it by hand."
    }
  }

  <div class="gift stack">
    <p role="status">"{summary} {@notice}"</p>
    <input aria-label="Link" readonly value={@link}/>
    <div class="row">
      <button type="button" class="primary" on.click={copy_link()}>
        <Icon name={icons.link}/>"Copy the link"
      </button>
      <RackLink class="button" to={address} on.click={on.leave()}>"Try it"</RackLink>
    </div>
  </div>
}

// In lower case, and without spaces of any kind.
fn tidied(typed: Str) -> Text {
  var kept = ""
  for char in typed.chars {
    if not unicode.trim("{char}").is_empty() { kept.push_char(char) }
  }

  kept.lower_ascii()
}

fn try_casting(answer: Pair, choice: DecoyChoice?) -> Outcome {
  // A complaint about the words comes first.
  _ = rack.check_answer(answer) catch refusal { return :refused(refusal) }
  decoy = choice else return :decoy_not_two_letters
  puzzle = Puzzle(answer, "", decoy) catch refusal { return :refused(refusal) }
  :cast(puzzle.rack, decoy)
}

fn summary(made: Rack, asked_for: DecoyChoice) -> Text {
  pairs = "These bells ring {made.pairs().size.with_noun("pair", "pairs")} of words."
  if asked_for == :by_page and made.decoy is none {
    "{pairs} No decoy passed the check, so there's none."
  } else {
    pairs
  }
}

fn explain(refusal: Refusal) -> Text {
  match refusal {
    :not_letters => "Use only the letters A to Z."
    :wrong_length => "Each word needs {words.shortest} to {words.longest} letters."
    :different_lengths => "The two words have to be the same length."
    :same_word => "The two words have to be different."
    :unlisted(word) => "{word.upper_ascii()} isn't in the word list."
    :decoy_is_twin => "One of the real bells has those two letters. Try another decoy."
    :decoy_rings(pair) =>
      "With that decoy, the bells would also ring {wording.pair_name(pair)}. Try another."
  }
}
