import json
import test_tabs { BrowserTab, css, open_tab, role }
import ./helpers {
  QuietSpeaker, link_with_jm, loose_bells, readings, solve_by_hints, spell, status, type_word,
}
import ./rules/levels
import ./rules/progress { Progress }
import ./sound/speaker { Speaker }
import ./rules/bell

with test_tabs, Speaker = QuietSpeaker {}

test "a random rack is of the size that was asked for, and so is the one after it" {
  (length, decoys) = each((3, 0), (4, 1), (5, 0), (6, 1))
  tab = open_tab("/")
  tab.click("Foundry")
  tab.click("{length} letters")
  if decoys == 1 { tab.click("Add a decoy") }
  tab.click("Surprise me")
  for _ in 0..2 {
    expect tab.count(role(:dialog)) == 0 and tab.count(css(".hung")) == 0
    expect tab.count(css(".hook")) == length and tab.count(css(".bell")) == length + decoys
    solve_by_hints(tab)
    tab.click("Cast another")
  }
}

test "a random rack survives a reload" {
  tab = open_tab("/")
  tab.click("Foundry")
  tab.click("Surprise me")
  before = tab.texts(css("h2, .bell"))
  tab.reload()
  expect tab.texts(css("h2, .bell")) == before
}

test "a link's clue is shown as plain text, and a missing one is explained" {
  tab = open_tab("/?bells=nssjba&clue=%3Cb%3EPets")
  expect tab.texts(css("h2")) == ["<b>Pets"]
  tab.visit("/?bells=nssjba")
  expect tab.texts(css("h2")) == ["No clue but the bells"]
  spell(tab, "CAT", "DOG")
  expect status(tab) == "CAT and DOG ring true."
}

test "the longest clue that the form takes arrives whole, in any script" {
  tab = open_tab("/?bells=nssjba&clue={"%E9%90%98".repeat(longest_clue)}")
  expect tab.texts(css("h2")) == ["鐘".repeat(longest_clue)]
}

test "a damaged link says so, and offers a way back" {
  tab = open_tab(
    each("/?bells=nssjb", "/?bells=nssj", "/?bells=aaaaaa", "/?bells=n%C3%A9a", "/lost")
  )
  expect tab.is_visible("There are no bells here")
  tab.click("Go to the racks")
  expect readings(tab) == "··· ···"
}

test "the numbered racks can be played from first to last, and then lead to the foundry" {
  set_time_limit(120s)
  tab = open_tab("/")
  for level in levels.all {
    expect tab.address() == "/?rack={level.number}"
    solve_by_hints(tab)
    tab.click(if level.number < 24 { "Next rack" } else { "All 24 solved! Cast another" })
  }

  expect tab.is_visible("From the foundry")
  tab.visit("/")
  expect tab.address() == "/?day=2027-03-01"
}

test "hints on a friend's rack of BREAD and HONEY don't use up rack 10" {
  tab = open_tab("{address_of(Pair { middle: "bread", edge: "honey" }, "", :no_decoy)}")
  solve_by_hints(tab)
  tab.click("Racks")
  expect tab.texts(css(".tally"))[0].starts_with("0 of 24 solved.")
  expect tab.count(css("[aria-current]")) == 0
  tab.click("Rack 10, unsolved")
  spell(tab, "BREAD", "HONEY")
  tab.click("Racks")
  expect tab.is_visible("Rack 10, solved without a hint")
}

test "a friend's rack doesn't show a numbered one's finds, and keeps its own" {
  tab = open_tab("/?rack=1")
  spell(tab, "CAT", "DOG")
  tab.visit("/?bells=nssjba")
  expect tab.texts(css(".finds li")) == []
  spell(tab, "DOG", "CAT")
  tab.reload()
  expect tab.texts(css(".finds li")) == ["DOG / CAT"]
  tab.visit("/?rack=1")
  expect tab.texts(css(".finds li")) == ["CAT / DOG"]
}

test "the foundry deals the last rack that's unsolved, and then any but that one" {
  set_time_limit(120s)
  ideas = themes.ideas_besides(levels.all[0].puzzle.rack.answer, 3)
  left = ideas[each(0, 40, ideas.size - 1)]
  var solved = Progress()
  for index, idea in ideas {
    if idea != left {
      solved.note_pair(Puzzle(idea.answer, "", DecoyChoice.by_page_if(index % 2 == 0)), idea.answer)
    }
  }

  tab = open_tab("/?rack=1")
  tab.store(:local, "progress", json.encode(solved))
  tab.click("Foundry")
  tab.click("3 letters")
  tab.click("Surprise me")
  expect tab.address().contains(disguise.hide(left.answer))
  solve_by_hints(tab)
  tab.click("Cast another")
  expect not tab.address().contains(disguise.hide(left.answer))
  expect tab.is_visible("From the foundry") and tab.count(css(".hook")) == 3
}

// BREAD and HONEY, with the page's decoy and with a chosen one that has one letter twice.
const old_link = "/?bells=mjdgqbpvtu&decoy=true&clue=Tea"
const link_with_ss = "/?bells=mjdgqbpvtu-dk&decoy=true&clue="

// Links that people have shared depend on this.
test "a link opens the bells that it always has, in their order" {
  tab = open_tab(old_link)
  expect loose_bells(tab) == ["OR", "BH", "EN", "DY", "BN", "AE"]
  tab.visit(link_with_jm)
  expect loose_bells(tab) == ["OR", "BH", "EN", "DY", "JM", "AE"]
  tab.visit(link_with_ss)
  expect loose_bells(tab) == ["OR", "SS", "BH", "EN", "DY", "AE"]
}

test "a link leads nowhere if its decoy isn't two letters" {
  part = each("", "u", "uee", "u4", "UE", "%C3%A9", "u-e", "ue-")
  tab = open_tab("/?bells=mjdgqbpvtu-{part}&decoy=true")
  expect tab.has_text(css("main"), "This link doesn't lead to a rack.")
}

test "nor if it's been edited to have a decoy that would make a pair, or a twin" {
  decoy = each(bell.cast('b', 'm'), bell.cast('b', 'h'))
  tab = open_tab("{address_of(Pair { middle: "bread", edge: "honey" }, "", :own(decoy))}")
  expect tab.has_text(css("main"), "This link doesn't lead to a rack.")
}

test "a link that's cut short after its own decoy still has that decoy" {
  tab = open_tab("/?bells=mjdgqbpvtu-ue{each("", "&decoy=", "&decoy=tr")}")
  expect loose_bells(tab).has("JM")
}

test "links with the same words and a decoy share their finds, whoever chose it" {
  tab = open_tab(link_with_jm)
  type_word(tab, "bread")
  for link in [link_with_ss, old_link] {
    tab.visit(link)
    expect tab.texts(css(".finds li")) == ["BREAD / HONEY"]
  }

  tab.visit("/?bells=mjdgqbpvtu&decoy=false")
  expect tab.texts(css(".finds li")) == []
  tab.click("Racks")
  expect tab.is_visible("Rack 10, unsolved")
}

test "they share their hints too" {
  tab = open_tab(link_with_jm)
  tab.click("Hint")
  tab.visit(link_with_ss)
  type_word(tab, "bread")
  kept = json.decode<Progress>(tab.stored(:local, "progress") else "")
  expect kept.standing(Puzzle(Pair { middle: "bread", edge: "honey" }, "", :by_page)) == :solved
}

test "the rack that's cast after one with a chosen decoy has the page's own" {
  tab = open_tab(link_with_jm)
  type_word(tab, "bread")
  tab.click("Cast another")
  expect not tab.address().contains("-") and tab.count(css(".bell")) == 6
}

test "a chosen decoy outranks a link's decoy=false, and its finds are those of a rack with a decoy" {
  tab = open_tab("/?bells=mjdgqbpvtu-ue&decoy=false")
  expect loose_bells(tab) == ["OR", "BH", "EN", "DY", "JM", "AE"]
  type_word(tab, "bread")
  tab.visit("/?bells=mjdgqbpvtu&decoy=true")
  expect tab.texts(css(".finds li")) == ["BREAD / HONEY"]
  tab.visit("/?bells=mjdgqbpvtu&decoy=false")
  expect tab.texts(css(".finds li")) == []
}

test "an address's bells outrank its day, which outranks its rack's number" {
  tab = open_tab("/?rack=5&day=2027-01-04&bells=nssjba")
  type_word(tab, "cat")
  expect tab.texts(css(".heading")) == ["From the foundry"] and readings(tab) == "CAT DOG"
  tab.visit("/?rack=5&day=2027-01-04")
  expect tab.texts(css(".heading")) == ["Day 1 · Monday 4 January 2027"]
}
