// Copies a day's result and its address, or shows them if the browser won't copy.
import browser
import icons { Icon }
import ../links
import ../rules/daily
import ../rules/days { Day }
import ../rules/sharing
import ../saved
import ./panel { Panel }

type Outcome = copied | refused

pub view Share(day: Day) {
  var origin = window.location.origin
  var outcome: Outcome? = none
  live pair_count = daily.pair_count(day)
  live result = sharing.result_line(saved.diary, day, @pair_count)
  live message = "{@result}\n{@origin}{links.address_of_day(day)}"

  action share() {
    restart if running

    if await Clipboard.write(@message) {
      @outcome = :copied
      await sleep(2s)
      @outcome = none
    } else {
      @outcome = :refused
    }
  }

  <button aria-live="polite" on.click={share()}>
    if @outcome == :copied {
      <Icon name={icons.check}/>"Copied"
    } else {
      <Icon name={icons.share_2}/>"Share"
    }
  </button>
  if @outcome == :refused {
    <Panel title="Your result" on.close={@outcome = none}>
      <label>
        "This browser wouldn't copy it. Select it to copy it by hand."
        <textarea readonly autofocus value={@message}></textarea>
      </label>
    </Panel>
  }
}
