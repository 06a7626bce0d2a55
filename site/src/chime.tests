import test_tabs { BrowserTab, css, open_tab, wait }
import ./helpers { QuietSpeaker, pitches, spell }

with test_tabs, Speaker = QuietSpeaker {}

// In the first rack, the bells' middles and edges are these many semitones above the tonic.
//   G and T: 0 and 4      A and O: 4 and 7      C and D: 9 and 12

test "a bell sounds its middle when it's hung, and its edge when it's turned" {
  tab = open_tab("/")
  expect pitches() == []
  tab.click("Hang C and D")
  tab.click("Turn C and D on hook 1")
  expect pitches() == [9, 12]
  expect tab.count(css(".hung .ripples.middle")) == 1 and tab.count(css(".hung .ripples.edge")) == 1
}

test "a letter sounds the note that it has been given, from its bell's side of the room" {
  tab = open_tab("/")
  tab.click("Use hook 3 next")
  spell(tab, "T", "G")
  tab.click(css(".tile", text: "T"))
  tab.click(css(".tile", text: "G"))
  expect pitches()[2..] == [0, 4]
  expect Speaker.play.calls.all(call => call.args.pan == 0.5)
}

test "the sound stays off, even after a reload, until it's put back on" {
  tab = open_tab("/")
  tab.click("Sound")
  tab.reload()
  tab.click("Hang C and D")
  expect pitches() == [] and tab.count(css(".ripples")) == 1
  tab.click("Sound")
  tab.click("Hang A and O")
  expect pitches() == [4]
}

const cat: List<Int> = [9, 4, 0]
const dog: List<Int> = [12, 7, 4]
const both: List<Int> = [9, 12, 4, 7, 0, 4]

// Solves the first rack, and returns how many notes were played in doing so.
fn solve(tab: BrowserTab) -> Int {
  spell(tab, "CAT", "DOG")
  pitches().size
}

test "a solved rack plays one word, then the other, and then both together, and stops" {
  tab = open_tab("/")
  start = solve(tab)
  wait(2800ms)
  expect pitches()[start..] == cat
  wait(2s)
  expect pitches()[start..] == cat + dog
  wait(200ms)
  expect pitches()[start..] == cat + dog + [9, 12]
  wait(1m)
  expect pitches()[start..] == cat + dog + both
}

test "the letters light up as they sound, below the bells and on the staff" {
  tab = open_tab("/")
  _ = solve(tab)
  for (time, letters, part) in [
    (1300ms, "A", "middle"),
    (2700ms, "G", "edge"),
    (1s, "C D", "together"),
  ] {
    wait(time)
    expect tab.texts(css(".tile.sounding")).join(" ") == letters
    expect tab.texts(css(".head.sounding")).join(" ") == letters
    expect tab.texts(css(".now")) == [part]
  }

  wait(5s)
  expect tab.count(css(".sounding, .now")) == 0
}

test "the staff follows the tune downward, and spells both words" {
  tab = open_tab("/")
  _ = solve(tab)
  expect tab.attribute(css(".middle polyline"), "points") == "16,0 50,50 83,100"
  expect tab.texts(css(".middle .head")) == ["C", "A", "T"]
  expect tab.texts(css(".edge .head")) == ["D", "O", "G"]
}

test "moving a bell stops the music" {
  tab = open_tab("/")
  start = solve(tab)
  wait(1s)
  tab.click(each("Clear", "Take down the bell on hook 3"))
  wait(1m)
  expect pitches()[start..] == [9] and tab.count(css(".sounding, .staff")) == 0
}

test "playing it again starts over, and never plays twice at once" {
  tab = open_tab("/")
  start = solve(tab)
  wait(1s)
  tab.click("Replay")
  wait(1m)
  expect pitches()[start..] == [9] + cat + dog + both
}

test "a reading can be heard before it's finished" {
  tab = open_tab("/")
  expect tab.is_disabled("Play the edge reading")
  spell(tab, "AC", "OD")
  tab.click("Play the edge reading")
  wait(1m)
  expect pitches()[2..] == [7, 12]
}

test "a row that isn't solved plays nothing by itself" {
  tab = open_tab("/")
  spell(tab, "CAG", "DOT")
  wait(1m)
  expect pitches().size == 3 and not tab.is_visible("Replay")
}
