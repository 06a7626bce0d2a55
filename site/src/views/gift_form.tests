import test_tabs { BrowserTab, css, open_tab, role }
import ../helpers { QuietSpeaker, readings, spell, status }
import ../sound/speaker { Speaker }

with test_tabs, Speaker = QuietSpeaker {}

fn ask_for(middle: Str, edge: Str) -> BrowserTab {
  tab = open_tab("/")
  tab.click("Foundry")
  tab.type("Middle word", middle)
  tab.type("Edge word", edge)
  tab.click("Make the link")
  tab
}

test "a friend who opens the link gets the bells, the clue and a decoy" {
  tab = ask_for(" Salt", "LIME ")
  tab.type("Clue (optional)", "Rim & wedge? 100% #1")
  tab.click("Slip in a decoy")
  tab.click("Copy the link")
  expect tab.texts(css(".gift p")) == ["These bells ring 5 pairs of words. Copied."]
  link = tab.value("Link")
  expect tab.copied() == link and not link.contains("salt") and not link.contains("lime")
  expect readings(tab) == "··· ···"

  friend = open_tab("/?" + (link.cut('?').1 else ""), browser: "friend")
  expect friend.texts(css("h2")) == ["Rim & wedge? 100% #1"] and friend.count(css(".bell")) == 5
  spell(friend, "SALT", "LIME")
  expect status(friend) == "SALT and LIME ring true."
}

test "words that can't be cast are explained, and get no link" {
  (middle, edge, reason) = each(
    ("", "", "Each word needs 3 to 6 letters."),
    ("ringing", "singing", "Each word needs 3 to 6 letters."),
    ("bell", "", "The two words have to be the same length."),
    ("bell", "BELL", "The two words have to be different."),
    ("bell", "gnog", "GNOG isn't in the word list."),
    ("café", "bell", "Use only the letters A to Z."),
  )
  tab = ask_for(middle, edge)
  expect tab.texts(css("dialog [role=alert]")) == [reason] and not tab.is_visible("Copy the link")
}

test "the link follows the words, and no longer claims to have been copied" {
  tab = ask_for("cat", "dog")
  tab.click("Copy the link")
  before = tab.value("Link")
  tab.type("Edge word", "do")
  expect not tab.is_visible("Copy the link")
  tab.type("Edge word", "owl")
  expect tab.value("Link") != before and not tab.has_text(css(".gift"), "Copied.")
  tab.click("Try it")
  spell(tab, "CAT", "OWL")
  expect status(tab) == "CAT and OWL ring true."
}

test "trying the rack that's already open closes the dialog" {
  tab = ask_for("cat", "dog")
  for _ in 0..2 {
    tab.click("Try it")
    expect tab.count(role(:dialog)) == 0
    tab.click("Foundry")
    tab.type("Middle word", "cat")
    tab.type("Edge word", "dog")
    tab.click("Make the link")
  }
}

test "trying the open rack again with a decoy starts it afresh" {
  tab = ask_for("cat", "dog")
  tab.click("Try it")
  spell(tab, "C", "D")
  tab.click("Foundry")
  tab.type("Middle word", "cat")
  tab.type("Edge word", "dog")
  tab.click("Slip in a decoy")
  tab.click("Make the link")
  tab.click("Try it")
  expect tab.count(css(".bell")) == 4 and readings(tab) == "··· ···"
}

test "the form owns up if a decoy was asked for and none was added" {
  plain = Puzzle(Pair { middle: "cat", edge: "dog" }, "", false).rack
  expect summary(plain, true)
    == "These bells ring 1 pair of words. No decoy passed the check, so there's none."
}

test "the clue is still there to be changed after the rack has been tried" {
  tab = ask_for("salt", "lime")
  tab.type("Clue (optional)", "On the rim")
  tab.click("Try it")
  tab.click("Foundry")
  expect tab.value("Clue (optional)") == "On the rim"
}

// All that the form shows, including what's in each field.
fn form_on_show(tab: BrowserTab) -> Text {
  screen = tab.screen()
  form_and_board = screen.cut_text("A rack for a friend").1 else panic("the foundry isn't open")
  form_and_board.cut_text(tab.texts(css(".heading"))[0]).0
}

type WayOut = escape | close | click_outside | random_rack | another_rack | back

fn leave(tab: BrowserTab, way: WayOut) {
  match way {
    :escape => tab.press("escape")
    :close => tab.click("Close")
    :click_outside => {
      tab.point_at(role(:dialog), -20.0, 20.0)
      tab.pointer_down()
      tab.pointer_up()
    }
    :random_rack => tab.click("Surprise me")
    :another_rack => for button in ["Close", "Racks", "Rack 2, unsolved"] { tab.click(button) }
    :back => {
      tab.click("Surprise me")
      tab.click("Foundry")
      tab.back()
    }
  }
}

test "the whole form comes back as it was, finished or not, however the foundry was left" {
  set_time_limit(120s)
  tab = ask_for("salt", each("lime", "li"))
  tab.type("Clue (optional)", "On the rim")
  tab.click("Slip in a decoy")
  before = form_on_show(tab)
  leave(tab, WayOut.all[each(0..WayOut.all.size)])
  expect tab.count(role(:dialog)) == 0
  tab.click("Foundry")
  expect form_on_show(tab) == before
}
