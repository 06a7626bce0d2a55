import test_tabs { BoundingBox, css, open_tab, wait }
import ../helpers { expect_apart_in_order, spell }

with test_tabs

fn center(box: BoundingBox) -> F64 { box.x + box.width / 2.0 }

test "the largest rack fits the window, with each letter below its bell" {
  set_time_limit(120s)
  tab = open_tab("/?rack=22")
  spell(tab, "BRONZE", "SILVER")
  for (width, height) in [
    (320, 640), (390, 800), (700, 1000), (900, 1200), (1366, 768), (844, 390),
  ] {
    tab.resize(width, height)
    wait(1s)
    expect not tab.overflows_horizontally(css("main"))
    for hook, tile in tab.bounding_boxes(css(".edge .tile")) {
      bell = tab.bounding_box(css(".bell[aria-label$='hook {hook + 1}']"))
      expect (center(bell) - center(tile)).abs() < 1.5
    }
  }
}

test "a long clue without spaces doesn't widen the page" {
  tab = open_tab("/?bells=nssjba&clue={"W".repeat(500)}")
  tab.resize(390, 800)
  expect not tab.overflows_horizontally(css("main"))
}

test "loose bells lie on the mat, and none covers another" {
  tab = open_tab("/?rack=22")
  for width in [320, 390, 1366] {
    tab.resize(width, 800)
    wait(1s)
    (mat, bells) = (tab.bounding_box(css(".mat")), tab.bounding_boxes(css(".bell")))
    for bell in bells {
      expect mat.x <= bell.x and bell.x + bell.width <= mat.x + mat.width
      expect mat.y <= bell.y and bell.y + bell.height <= mat.y + mat.height
    }

    expect_apart_in_order(bells)
  }
}

test "a phone's mat takes two lines from five bells, or on a daily rack from seven" {
  numbered = [3, 4, 5, 6, 7].map(count => mat_layout(count, false))
  expect numbered == [:short_line, :short_line, :two_lines, :two_lines, :two_lines]
  daily = [4, 5, 6, 7].map(count => mat_layout(count, true))
  expect daily == [:short_line, :long_line, :long_line, :two_lines]
}
