import test_tabs { BrowserTab, css, open_tab, role }
import ../helpers {
  QuietSpeaker, expect_apart_in_order, link_with_jm, loose_bells, readings, solve_by_hints, spell,
  status, type_word,
}
import ../sound/speaker { Speaker }

with test_tabs, Speaker = QuietSpeaker {}

const decoy_field = "Decoy letters (optional)"

fn ask_for(middle: Str, edge: Str) -> BrowserTab {
  tab = open_tab("/")
  tab.click("Foundry")
  tab.type("Middle word", middle)
  tab.type("Edge word", edge)
  tab.click("Make the link")
  tab
}

fn address_in(tab: BrowserTab) -> Text {
  "/?" + (tab.value("Link").cut('?').1 else panic("the link has no query"))
}

fn complaints(tab: BrowserTab) -> List<Text> { tab.texts(css("dialog [role=alert]")) }

test "a friend who opens the link gets the bells, the clue and a decoy" {
  tab = ask_for(" Salt", "LIME ")
  tab.type("Clue (optional)", "Rim & wedge? 100% #1")
  tab.click("Slip in a decoy")
  tab.click("Copy the link")
  expect tab.texts(css(".gift p")) == ["These bells ring 5 pairs of words. Copied."]
  link = tab.value("Link")
  expect tab.copied() == link and not link.contains("salt") and not link.contains("lime")
  expect readings(tab) == "··· ···"

  friend = open_tab(address_in(tab), browser: "friend")
  expect friend.texts(css("h2")) == ["Rim & wedge? 100% #1"] and friend.count(css(".bell")) == 5
  spell(friend, "SALT", "LIME")
  expect status(friend) == "SALT and LIME ring true."
}

test "words that can't be cast are explained, and get no link" {
  (middle, edge, reason) = each(
    ("", "", "Each word needs 3 to 6 letters."),
    ("ringing", "singing", "Each word needs 3 to 6 letters."),
    ("bell", "", "The two words have to be the same length."),
    ("bell", "BELL", "The two words have to be different."),
    ("bell", "gnog", "GNOG isn't in the word list."),
    ("café", "bell", "Use only the letters A to Z."),
  )
  tab = ask_for(middle, edge)
  expect complaints(tab) == [reason] and not tab.is_visible("Copy the link")
}

test "the link follows the words, and no longer claims to have been copied" {
  tab = ask_for("cat", "dog")
  tab.click("Copy the link")
  before = tab.value("Link")
  tab.type("Edge word", "do")
  expect not tab.is_visible("Copy the link")
  tab.type("Edge word", "owl")
  expect tab.value("Link") != before and not tab.has_text(css(".gift"), "Copied.")
  tab.click("Try it")
  spell(tab, "CAT", "OWL")
  expect status(tab) == "CAT and OWL ring true."
}

test "trying the rack that's already open closes the dialog" {
  tab = ask_for("cat", "dog")
  for _ in 0..2 {
    tab.click("Try it")
    expect tab.count(role(:dialog)) == 0
    tab.click("Foundry")
    tab.type("Middle word", "cat")
    tab.type("Edge word", "dog")
    tab.click("Make the link")
  }
}

test "trying the open rack again with a decoy starts it afresh" {
  tab = ask_for("cat", "dog")
  tab.click("Try it")
  spell(tab, "C", "D")
  tab.click("Foundry")
  tab.type("Middle word", "cat")
  tab.type("Edge word", "dog")
  tab.click("Slip in a decoy")
  tab.click("Make the link")
  tab.click("Try it")
  expect tab.count(css(".bell")) == 4 and readings(tab) == "··· ···"
}

test "the form owns up if a decoy was asked for and none was added" {
  plain = Puzzle(Pair { middle: "cat", edge: "dog" }, "", :no_decoy).rack
  expect summary(plain, :by_page)
    == "These bells ring 1 pair of words. No decoy passed the check, so there's none."
}

test "the clue is still there to be changed after the rack has been tried" {
  tab = ask_for("salt", "lime")
  tab.type("Clue (optional)", "On the rim")
  tab.click("Try it")
  tab.click("Foundry")
  expect tab.value("Clue (optional)") == "On the rim"
}

// All that the form shows, including what's in each field.
fn form_on_show(tab: BrowserTab) -> Text {
  screen = tab.screen()
  form_and_board = screen.cut_text("A rack for a friend").1 else panic("the foundry isn't open")
  form_and_board.cut_text(tab.texts(css(".heading"))[0]).0
}

type WayOut = escape | close | click_outside | random_rack | another_rack | back

fn leave(tab: BrowserTab, way: WayOut) {
  match way {
    :escape => tab.press("escape")
    :close => tab.click("Close")
    :click_outside => {
      tab.point_at(role(:dialog), -20.0, 20.0)
      tab.pointer_down()
      tab.pointer_up()
    }
    :random_rack => tab.click("Surprise me")
    :another_rack => for button in ["Close", "Racks", "Rack 2, unsolved"] { tab.click(button) }
    :back => {
      tab.click("Surprise me")
      tab.click("Foundry")
      tab.back()
    }
  }
}

test "the whole form comes back as it was, finished or not, however the foundry was left" {
  set_time_limit(120s)
  tab = ask_for("salt", each("lime", "li"))
  tab.type("Clue (optional)", "On the rim")
  tab.click("Slip in a decoy")
  tab.type(decoy_field, "Q z")
  before = form_on_show(tab)
  leave(tab, WayOut.all[each(0..WayOut.all.size)])
  expect tab.count(role(:dialog)) == 0
  tab.click("Foundry")
  expect form_on_show(tab) == before
}

fn ask_for_decoy(letters: Str, middle: Str = "BREAD", edge: Str = "HONEY") -> BrowserTab {
  tab = ask_for(middle, edge)
  tab.click("Slip in a decoy")
  tab.type(decoy_field, letters)
  tab
}

test "a friend gets the decoy that was chosen, which is only tagged once the rack is solved" {
  tab = ask_for_decoy("JM")
  expect tab.texts(css(".gift p")) == ["These bells ring 1 pair of words."]
  friend = open_tab(address_in(tab), browser: "friend")
  expect friend.count(css(".hook")) == 5 and friend.count(css(".tag")) == 0
  expect loose_bells(friend).sorted() == ["AE", "BH", "DY", "EN", "JM", "OR"]
  tab.click("Try it")
  expect loose_bells(tab) == loose_bells(friend)

  type_word(friend, "bread")
  expect status(friend) == "BREAD and HONEY ring true." and loose_bells(friend) == ["JM"]
  expect friend.texts(css("[aria-label='Hang J and M'] .tag")) == ["decoy"]
}

test "capitals, spaces and the order of the decoy's letters make no difference" {
  expect address_in(ask_for_decoy(each("JM", "mj", " J m ", "M\u{a0}j\u{3000}"))) == link_with_jm
}

test "a decoy may have one letter twice, and takes the place of the last one that was tried" {
  tab = ask_for_decoy("JM")
  tab.click("Try it")
  type_word(tab, "j")
  tab.click("Foundry")
  tab.type(decoy_field, "SS")
  expect address_in(tab) != link_with_jm
  tab.click("Try it")
  expect loose_bells(tab).sorted() == ["AE", "BH", "DY", "EN", "OR", "SS"]
}

test "anything but two letters gets no link, and a complaint about the words comes first" {
  tab = ask_for_decoy(each("J", "JMS", "J4", "ém", "é", "J,M", "\u{212a}M"))
  expect complaints(tab) == ["A decoy needs two letters, A to Z."] and not tab.is_visible("Link")
  tab.type("Edge word", "HONE")
  expect complaints(tab) == ["The two words have to be the same length."]
}

test "a decoy that a solved row could hold is explained, and gets no link" {
  (letters, reason) = each(
    ("MB", "With that decoy, the bells would also ring BREAD / MONEY. Try another."),
    ("HB", "One of the real bells has those two letters. Try another decoy."),
  )
  tab = ask_for_decoy(letters)
  expect complaints(tab) == [reason] and not tab.is_visible("Link")
  tab.type(decoy_field, "RS")
  expect complaints(tab) == [] and tab.is_visible("Link")
  tab.click("Try it")
  expect loose_bells(tab).has("RS")
}

test "so is one that would ring a word twice, unless there's a complaint about the words" {
  tab = ask_for_decoy("UU", middle: "CAT", edge: "COT")
  expect complaints(tab) == ["With that decoy, the bells would also ring CUT / CUT. Try another."]
  expect not tab.is_visible("Link")
  tab.type("Edge word", "CAT")
  expect complaints(tab) == ["The two words have to be different."] and not tab.is_visible("Link")
}

test "the page chooses the decoy if the field is blank" {
  tab = ask_for_decoy(each("", "  "))
  expect address_in(tab) == "/?bells=mjdgqbpvtu&decoy=true&clue="
  tab.click("Try it")
  expect loose_bells(tab) == ["OR", "BH", "EN", "DY", "BN", "AE"]
}

test "the decoy's letters are ignored while the box is unticked, and are kept" {
  tab = ask_for_decoy("J")
  tab.click("Slip in a decoy")
  expect not tab.is_visible(decoy_field)
  expect open_tab(address_in(tab), browser: "friend").count(css(".bell")) == 5
  for button in ["Close", "Foundry", "Slip in a decoy"] { tab.click(button) }
  expect tab.value(decoy_field) == "J"
  tab.type(decoy_field, "JM")
  expect address_in(tab) == link_with_jm
  tab.click("Slip in a decoy")
  expect address_in(tab) == "/?bells=mjdgqbpvtu&decoy=false&clue="
}

test "a chosen decoy starts with its letters in alphabetical order, and hints leave it on the mat" {
  tab = ask_for_decoy("TN", middle: "HAMMER", edge: "CHISEL")
  tab.click("Try it")
  expect loose_bells(tab).sorted() == ["AH", "CH", "EE", "IM", "LR", "MS", "NT"]
  solve_by_hints(tab)
  expect loose_bells(tab) == ["NT"]
}

test "letters that are typed for the decoy hang no bell on the rack behind" {
  tab = ask_for_decoy("")
  tab.focus(decoy_field)
  type_word(tab, "ct")
  expect tab.value(decoy_field) == "ct" and readings(tab) == "··· ···"
}

test "the form fits a phone, with a chosen decoy and its link" {
  tab = ask_for_decoy("JM")
  tab.resize(360, 740)
  for part in ["html", "dialog", "dialog > div"] {
    expect not tab.overflows_horizontally(css(part))
  }

  boxes = tab.bounding_boxes(css("dialog :is(label, button, a, .gift > *:not(.row))"))
  for box in boxes { expect 0.0 <= box.x and box.x + box.width <= 360.0 }
  expect_apart_in_order(boxes)
}
