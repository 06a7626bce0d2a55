// What the page's tests share.
import test_tabs { BrowserTab, css, role }

// Both readings as they show, such as "CA· DO·".
pub fn readings(tab: BrowserTab) -> Text {
  "{tab.texts(css(".middle .tile")).join("")} {tab.texts(css(".edge .tile")).join("")}"
}

pub fn status(tab: BrowserTab) -> Text { tab.texts(css(".status-line")).join(" ") }

pub fn advice(tab: BrowserTab) -> Text { tab.texts(css(".advice")).join(" ") }

// Fills the next hooks by tapping bells, so that they give these capital letters.
pub fn spell(tab: BrowserTab, middle: Str, edge: Str) {
  for i in 0..middle.size {
    (one, other) = (Char(middle[i]), Char(edge[i]))
    if tab.count(role(:button, "Hang {one} and {other}")) > 0 {
      tab.click("Hang {one} and {other}")
    } else {
      tab.click("Hang {other} and {one}")
      tab.click(css(".bell[aria-label^='Turn {other} and {one}']"))
    }
  }
}
