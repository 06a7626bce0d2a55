// A word puzzle that's played on two-tone bronze bells.
import icons { Icon }
import ./chime
import ./rules/levels
import ./sound/speaker { BrowserSpeaker, Speaker }
import ./views/board { Board }

with Speaker = BrowserSpeaker {}

view Page(rack: Int = 1) at "/" {
  live level = levels.find(rack) else levels.all[0]

  <div class="app dark">
    <header>
      <h1>"Two Words From Every Chime"</h1>
      <button
        class="ghost icon"
        aria-label="Sound"
        aria-pressed={not chime.is_muted}
        on.click={chime.toggle_sound()}
      >
        <Icon name={if chime.is_muted { icons.volume_x } else { icons.volume_2 }}/>
      </button>
    </header>
    <Board
      key={@level.number}
      puzzle={@level.puzzle}
      heading="Rack {@level.number} · {@level.hall.title}"
    />
  </div>
}
