import test_tabs { css, open_tab }
import ./helpers { QuietSpeaker, pitches, spell }

with test_tabs, Speaker = QuietSpeaker {}

// In the first rack, the bells' middles and edges are these many semitones above the tonic.
//   G and T: 0 and 4      A and O: 4 and 7      C and D: 9 and 12

test "a bell sounds its middle when it's hung, and its edge when it's turned" {
  tab = open_tab("/")
  expect pitches() == []
  tab.click("Hang C and D")
  tab.click("Turn C and D on hook 1")
  expect pitches() == [9, 12]
  expect tab.count(css(".hung .ripples.middle")) == 1 and tab.count(css(".hung .ripples.edge")) == 1
}

test "a letter sounds the note that it has been given, from its bell's side of the room" {
  tab = open_tab("/")
  tab.click("Use hook 3 next")
  spell(tab, "T", "G")
  tab.click(css(".tile", text: "T"))
  tab.click(css(".tile", text: "G"))
  expect pitches()[2..] == [0, 4]
  expect Speaker.play.calls.all(call => call.args.pan == 0.5)
}

test "the sound stays off, even after a reload, until it's put back on" {
  tab = open_tab("/")
  tab.click("Sound")
  tab.reload()
  tab.click("Hang C and D")
  expect pitches() == [] and tab.count(css(".ripples")) == 1
  tab.click("Sound")
  tab.click("Hang A and O")
  expect pitches() == [4]
}
