// The daily racks, a month at a time, with how each went and the player's streaks.
import icons { Icon }
import time { Date, YearMonth }
import ../links
import ../rules/daily
import ../rules/days { Day, Weekday }
import ../rules/diary { Entry }
import ../rules/puzzle { Puzzle }
import ../saved
import ../today
import ./openers { RackLink }
import ./panel { Panel }
import ./wording

const first_month = days.date_of(1).year_month()

pub view Calendar(current: Puzzle, on.close) {
  // Someone who's catching up goes on from the same month. Otherwise the month follows today's.
  var chosen: YearMonth? = if current.source is :daily(day) and day < today.number - 1 {
    days.date_of(day).year_month()
  } else {
    none
  }

  live last_month = max(first_month, today.date.year_month())
  live month = min(@chosen else @last_month, @last_month)

  <Panel title="The daily rack" on.close={on.close()}>
    <div class="summary">
      <dl>
        <div><dt>"Streak"</dt><dd class="streak">{saved.diary.streak(today.number)}</dd></div>
        <div><dt>"Best"</dt><dd class="best">{saved.diary.best_streak()}</dd></div>
      </dl>
      if today.day is some(day) {
        <RackLink
          class="button primary"
          to={links.address_of_day(day)}
          autofocus
          on.click={on.close()}
        >
          "Today's rack"<Icon name={icons.arrow_right}/>
        </RackLink>
      } else {
        <p>"The first is on {wording.long_date(1)}."</p>
      }
    </div>
    <div class="months">
      <Turn
        label="Previous month"
        to={if @month > first_month { @month.plus_months(-1) } else { none }}
        on.turn={@chosen = value}
      >
        <Icon name={icons.chevron_left}/>
      </Turn>
      <h3 aria-live="polite">{wording.month_name(@month)}</h3>
      <Turn
        label="Next month"
        to={if @month < @last_month { @month.plus_months(1) } else { none }}
        on.turn={@chosen = value}
      >
        <Icon name={icons.chevron_right}/>
      </Turn>
    </div>
    // If the date goes back, the day that has the focus may close. The focus then comes here.
    <div class="days" tabindex="-1">
      for weekday in Weekday.all { <small aria-hidden="true">{weekday.title[..3]}</small> }
      for date in @month.first_day().through(@month.last_day()) key date {
        if days.on(date) is some(day) and day <= today.number {
          <DayLink day={day} is_current={current.source == :daily(day)} on.choose={on.close()}/>
        } else {
          <span class="day closed" style.--weekday={date.weekday()}><b>{date.day}</b></span>
        }
      }
    </div>
    <ul class="legend" aria-hidden="true">
      <li class="on-time"><Icon name={icons.check}/>"On time"</li>
      <li class="late"><Icon name={icons.clock}/>"Late"</li>
      <li><span class="star"><Icon name={icons.star}/></span>"No hint"</li>
    </ul>
  </Panel>
}

// A disabled button would lose the focus, and keys would then reach the rack behind the dialog.
view Turn(label: Str, to: YearMonth?, on.turn: YearMonth, children: view()) {
  <button
    class="ghost icon"
    aria-label={label}
    aria-disabled={to is none}
    on.click={if to is some(month) { on.turn(month) }}
  >
    children()
  </button>
}

view DayLink(day: Day, is_current: Bool, on.choose) {
  live date = days.date_of(day)
  live entry = saved.diary.entry(day)
  live pair_count = if @entry.is_solved() { daily.pair_count(day) } else { 0 }

  <RackLink
    to={links.address_of_day(day)}
    class="day"
    class.today={day == today.number}
    class.on-time={@entry.is_on_time}
    class.late={@entry.is_solved() and not @entry.is_on_time}
    style.--weekday={@date.weekday()}
    aria-label="{wording.long_date(day)}, {describe(@entry, @pair_count)}"
    aria-current={if is_current { "page" }}
    on.click={on.choose()}
  >
    <b>{@date.day}</b>
    if @entry.is_solved() {
      <span class="marks">
        <Icon name={if @entry.is_on_time { icons.check } else { icons.clock }}/>
        if @entry.standing() == :solved_unaided {
          <span class="star"><Icon name={icons.star}/></span>
        }
      </span>
      <span class="pairs">"{@entry.found.size}/{@pair_count}"</span>
    }
  </RackLink>
}

fn describe(entry: Entry, pair_count: Int) -> Text {
  if not entry.is_solved() { return "unsolved" }
  timing = if entry.is_on_time { "on time" } else { "late" }
  star = if entry.standing() == :solved_unaided { " without a hint" } else { "" }
  "solved {timing}{star}, {entry.found.size} of {pair_count.with_noun("pair", "pairs")}"
}
