// A word puzzle that's played on two-tone bronze bells.
import ./rules/levels
import ./views/board { Board }

view Page(rack: Int = 1) at "/" {
  live level = levels.find(rack) else levels.all[0]

  <div class="app dark">
    <header>
      <h1>"Two Words From Every Chime"</h1>
    </header>
    <Board
      key={@level.number}
      puzzle={@level.puzzle}
      heading="Rack {@level.number} · {@level.hall.title}"
    />
  </div>
}
