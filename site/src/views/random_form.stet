// Asks what size of rack to draw at random.
import ../links
import ../rules/puzzle { Puzzle }
import ../rules/words { Length }
import ./openers { RackButton }

const lengths: List<Length> = [3, 4, 5, 6]

pub view RandomForm(current: Puzzle) {
  var length: Length = current.rack.hook_count
  var is_decoy_ticked = current.rack.decoy is not none

  <form on.submit={links.go_to_random_rack(@length, @is_decoy_ticked, current)}>
    <div class="row">
      <div class="segmented" role="group" aria-label="Letters in each word">
        for choice in lengths {
          <button
            type="button"
            aria-label="{choice} letters"
            aria-pressed={@length == choice}
            on.click={@length = choice}
          >
            {choice}
          </button>
        }
      </div>
      "letters in each word"
    </div>
    <div class="row">
      <label><input type="checkbox" checked={edit @is_decoy_ticked}/>"Add a decoy"</label>
      <RackButton class="primary end">"Surprise me"</RackButton>
    </div>
  </form>
}
