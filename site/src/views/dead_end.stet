// What shows in place of a rack when the address doesn't name one, or names a day that's closed.
import ../links
import ../rules/days { Refusal }
import ../today
import ./bell_art
import ./openers { RackLink }
import ./wording

pub view DeadEnd() {
  <NoBells reason="This link doesn't lead to a rack. Part of it may have been lost when it was copied.">
    <BackToRacks/>
  </NoBells>
}

pub view ClosedDay(refusal: Refusal) {
  <NoBells reason={explain(refusal)}>
    if today.day is some(day) {
      <WayOut to={links.address_of_day(day)} label="Play today's rack"/>
    } else {
      <BackToRacks/>
    }
  </NoBells>
}

fn explain(refusal: Refusal) -> Text {
  match refusal {
    :not_a_date => "This link's day isn't a date. A date is written like {days.date_of(1)}."
    :too_early => "That's before the first daily rack, on {wording.long_date(1)}."
    :still_to_come(day) => "That day is still to come. Its rack opens on {wording.long_date(day)}."
  }
}

view BackToRacks() { <WayOut to="/" label="Go to the racks"/> }

view WayOut(to: Href, label: Str) {
  <RackLink class="button primary" to={to}>{label}</RackLink>
}

view NoBells(reason: Str, children: view()) {
  <main class="dark">
    <div class="missing"><bell_art.Outline/></div>
    <h1>"There are no bells here"</h1>
    <p>{reason}</p>
    children()
  </main>
}
