// Casts a rack from the player's own two words, and gives them a link to send to a friend.
import browser
import icons { Icon }
import ../links
import ../rules/pair { Pair }
import ../rules/puzzle { Puzzle }
import ../rules/rack { Rack, Refusal }
import ../rules/words
import ./wording

type Outcome = cast(Rack) | refused(Refusal)

data Draft {
  middle: Text = "",
  edge: Text = "",
  clue: Text = "",
  wants_decoy: Bool = false,
  has_asked: Bool = false,
}

// This is outside the view, so that closing the foundry doesn't lose what's been written.
var draft = Draft {}

pub view GiftForm(on.leave) {
  live answer = Pair {
    middle: @draft.middle.trim().lower_ascii(),
    edge: @draft.edge.trim().lower_ascii(),
  }

  // Once it has been asked for, the link follows the fields, so it's never out of date.
  live outcome = try_casting(@answer, @draft.wants_decoy)

  <form on.submit={@draft.has_asked = true}>
    <div class="words">
      <WordField label="Middle word" word={edit @draft.middle}/>
      <WordField label="Edge word" word={edit @draft.edge}/>
    </div>
    <label>
      "Clue (optional)" <input maxlength={links.longest_clue} value={edit @draft.clue}/>
    </label>
    <div class="row">
      <label><input type="checkbox" checked={edit @draft.wants_decoy}/>"Slip in a decoy"</label>
      <button class="end">"Make the link"</button>
    </div>
    if @draft.has_asked {
      match @outcome {
        :refused(refusal) => <p class="alert warning" role="alert">{explain(refusal)}</p>
        :cast(made) => {
          address = links.address_of(@answer, @draft.clue.trim(), @draft.wants_decoy)
          <Gift
            key="{address}"
            address={address}
            summary={summary(made, @draft.wants_decoy)}
            on.leave={on.leave()}
          />
        }
      }
    }
  </form>
}

view WordField(label: Str, edit word: Text) {
  <label>
    {label} <input autocomplete="off" autocapitalize="none" spellcheck="false" value={edit @word}/>
  </label>
}

view Gift(address: Href, summary: Str, on.leave) {
  var link = "{window.location.origin}{address}"
  var notice = ""

  action copy_link() {
    skip if running

    @notice = if await Clipboard.write(@link) {
      "Copied."
    } else {
      "Select the link to copy it by hand."
    }
  }

  <div class="gift stack">
    <p role="status">"{summary} {@notice}"</p>
    <input aria-label="Link" readonly value={@link}/>
    <div class="row">
      <button type="button" class="primary" on.click={copy_link()}>
        <Icon name={icons.link}/>"Copy the link"
      </button>
      <a class="button" href={address} on.click={on.leave()}>"Try it"</a>
    </div>
  </div>
}

fn try_casting(answer: Pair, wants_decoy: Bool) -> Outcome {
  puzzle = Puzzle(answer, "", wants_decoy) catch refusal { return :refused(refusal) }
  :cast(puzzle.rack)
}

fn summary(made: Rack, wanted_decoy: Bool) -> Text {
  pairs = "These bells ring {made.pairs().size.with_noun("pair", "pairs")} of words."
  if wanted_decoy and made.decoy is none {
    "{pairs} No decoy passed the check, so there's none."
  } else {
    pairs
  }
}

fn explain(refusal: Refusal) -> Text {
  match refusal {
    :not_letters => "Use only the letters A to Z."
    :wrong_length => "Each word needs {words.shortest} to {words.longest} letters."
    :different_lengths => "The two words have to be the same length."
    :same_word => "The two words have to be different."
    :unlisted(word) => "{word.upper_ascii()} isn't in the word list."
    :decoy_is_twin => "One of the real bells has those two letters. Try another decoy."
    :decoy_rings(pair) =>
      "With that decoy, the bells would also ring {wording.pair_name(pair)}. Try another."
  }
}
