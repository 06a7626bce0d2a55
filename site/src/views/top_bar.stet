// The page's title and its buttons, with the dialogs that they open.
import icons { Icon }
import ../chime
import ../rules/puzzle { Puzzle }
import ./calendar { Calendar }
import ./gift_form { GiftForm }
import ./guide { Guide }
import ./halls { Halls }
import ./panel { Panel }
import ./random_form { RandomForm }

type Opened = calendar | racks | foundry | guide

pub view TopBar(puzzle: Puzzle) {
  var opened: Opened? = none

  <header>
    <h1>"Two Words From Every Chime"</h1>
    <nav>
      <button class="ghost" aria-label="Daily" on.click={@opened = :calendar}>
        <Icon name={icons.calendar_days}/>
        <span class="wide-only">"Daily"</span>
      </button>
      <button class="ghost" aria-label="Racks" on.click={@opened = :racks}>
        <Icon name={icons.layout_grid}/>
        <span class="wide-only">"Racks"</span>
      </button>
      <button class="ghost" aria-label="Foundry" on.click={@opened = :foundry}>
        <Icon name={icons.anvil}/>
        <span class="wide-only">"Foundry"</span>
      </button>
      <button class="ghost" aria-label="How to play" on.click={@opened = :guide}>
        <Icon name={icons.circle_question_mark}/>
        <span class="wide-only">"How to play"</span>
      </button>
      <SoundButton/>
    </nav>
  </header>
  match @opened {
    some(:calendar) => <Calendar current={puzzle} on.close={@opened = none}/>
    some(:racks) => <Panel title="The racks" on.close={@opened = none}>
      <Halls current={puzzle} on.choose={@opened = none}/>
    </Panel>
    some(:foundry) => <Panel title="The foundry" on.close={@opened = none}>
      <h3>"A rack at random"</h3>
      <RandomForm current={puzzle}/>
      <hr/>
      <h3>"A rack for a friend"</h3>
      <GiftForm on.leave={@opened = none}/>
    </Panel>
    some(:guide) => <Panel title="How to play" on.close={@opened = none}><Guide/></Panel>
    none => {}
  }
}

view SoundButton() {
  <button
    class="ghost"
    aria-label="Sound"
    aria-pressed={not chime.is_muted}
    on.click={chime.toggle_sound()}
  >
    <Icon name={if chime.is_muted { icons.volume_x } else { icons.volume_2 }}/>
  </button>
}
