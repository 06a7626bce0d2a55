import test_tabs { BrowserTab, css, open_tab, wait }
import ../helpers { spell }

with test_tabs

fn centers(tab: BrowserTab, selector: Str) -> List<F64> {
  tab.bounding_boxes(css(selector)).map(box => box.x + box.width / 2.0).sorted()
}

test "the largest rack fits the window, with each letter below its bell" {
  set_time_limit(120s)
  tab = open_tab("/?rack=22")
  spell(tab, "BRONZE", "SILVER")
  for (width, height) in [
    (320, 640), (390, 800), (700, 1000), (900, 1200), (1366, 768), (844, 390),
  ] {
    tab.resize(width, height)
    wait(1s)
    expect not tab.overflows_horizontally(css("main"))
    (bells, tiles) = (centers(tab, ".hung"), centers(tab, ".edge .tile"))
    for hook in 0..6 { expect (bells[hook] - tiles[hook]).abs() < 1.5 }
  }
}

test "a long clue without spaces doesn't widen the page" {
  tab = open_tab("/?bells=nssjba&clue={"W".repeat(500)}")
  tab.resize(390, 800)
  expect not tab.overflows_horizontally(css("main"))
}
