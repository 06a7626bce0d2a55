// What shows in place of a rack when the address doesn't name one.
import ./bell_art

pub view DeadEnd() {
  <main class="dark">
    <div class="missing"><bell_art.Outline/></div>
    <h1>"There are no bells here"</h1>
    <p>"This link doesn't lead to a rack. Part of it may have been lost when it was copied."</p>
    <a class="button primary" href="/">"Go to the racks"</a>
  </main>
}
