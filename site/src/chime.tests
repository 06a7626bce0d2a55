import test_tabs { BrowserTab, css, open_tab, wait }
import ./helpers {
  QuietSpeaker, bell_on_show, both, cat, dog, pitches, press_keys, readings, solve_by_hints, spell,
  status, type_word,
}
import ./rules/levels

with test_tabs, Speaker = QuietSpeaker {}

test "a bell sounds its middle when it's hung, and its edge when it's turned" {
  tab = open_tab("/")
  expect pitches() == []
  tab.click("Hang C and D")
  tab.click("Turn C and D on hook 1")
  expect pitches() == [9, 12]
  expect tab.count(css(".hung .ripples.middle")) == 1 and tab.count(css(".hung .ripples.edge")) == 1
}

test "a hint sounds the bell that it hangs" {
  open_tab("/").click("Hint")
  expect pitches() == [9]
}

test "a letter sounds the note that it has been given, from its bell's side of the room" {
  tab = open_tab("/")
  tab.click("Use hook 3 next")
  spell(tab, "T", "G")
  tab.click(css(".tile", text: "T"))
  tab.click(css(".tile", text: "G"))
  expect pitches()[2..] == [0, 4]
  expect Speaker.play.calls.all(call => call.args.pan == 0.5)
}

test "the sound stays off, even after a reload, until it's put back on" {
  tab = open_tab("/")
  tab.click("Sound")
  tab.reload()
  tab.click("Hang C and D")
  expect pitches() == [] and tab.count(css(".ripples")) == 1
  tab.click("Sound")
  tab.click("Hang A and O")
  expect pitches() == [4]
}

// Solves the first rack, and returns how many notes were played in doing so.
fn solve(tab: BrowserTab) -> Int {
  spell(tab, "CAT", "DOG")
  pitches().size
}

test "a solved rack plays one word, then the other, and then both together, and stops" {
  tab = open_tab("/")
  start = solve(tab)
  wait(2800ms)
  expect pitches()[start..] == cat
  wait(2s)
  expect pitches()[start..] == cat + dog
  wait(200ms)
  expect pitches()[start..] == cat + dog + [9, 12]
  wait(1m)
  expect pitches()[start..] == cat + dog + both
}

// Each bell's middle and edge, from the lowest bell up, for a rack with this many.
table notes_of(bell_count: Int) -> List<(Int, Int)> {
  3    => [(0, 4), (4, 7), (9, 12)]
  4    => [(0, 4), (4, 7), (7, 11), (9, 12)]
  5    => [(0, 4), (2, 5), (4, 7), (7, 11), (9, 12)]
  6    => [(0, 4), (2, 5), (4, 7), (7, 11), (9, 12), (12, 16)]
  else => [(-3, 0), (0, 4), (2, 5), (4, 7), (7, 11), (9, 12), (12, 16)]
}

// The finale of the bells that are seen to be hanging.
fn finale_on_show(tab: BrowserTab) -> List<Int> {
  notes = notes_of(tab.count(css(".bell")))
  hung = List.filled_by(tab.count(css(".hook")), hook => {
    notes[bell_on_show(tab, hook) else panic("a hook is empty")]
  })

  hung.map(it => it.0) + hung.map(it => it.1) + hung.flat_map(it => [it.0, it.1])
}

// The notes that are played in the next minute, from the press of this button if there's one.
fn listen(tab: BrowserTab, button: Str? = none) -> List<Int> {
  start = pitches().size
  if button is some(label) { tab.click(label) }
  wait(1m)
  pitches()[start..]
}

test "a rack of any size plays its finale and replays it, with a decoy or without" {
  // The first four have three to six hooks and no decoy, and the rest have the same with one.
  tab = open_tab(
    each(
      "/?rack=1",
      "/?rack=4",
      "/?rack=9",
      "/?bells=mjntmytqarhb",
      "/?rack=13",
      "/?rack=14",
      "/?rack=17",
      "/?rack=22",
    )
  )
  solve_by_hints(tab)
  finale = finale_on_show(tab)
  hook_count = tab.count(css(".hook"))
  expect finale.size == 4 * hook_count and tab.count(css(".staff .head")) == 2 * hook_count
  expect listen(tab) == finale
  expect Speaker.play.calls.last()?.args.pan == 0.5
  expect listen(tab, button: "Replay") == finale
}

test "every pair gets its finale, even one that was found before, whichever move completes it" {
  tab = open_tab("/?rack=4")
  for keys in ["w a r m", "c o l d", "c a l d up", "w o r d", "w a m r left"] {
    if not tab.is_disabled("Clear") { tab.click("Clear") }
    press_keys(tab, keys)
    expect listen(tab) == finale_on_show(tab)
  }
}

test "either word of any pair, and then Enter or Space, leaves a rack solved and plays its tune" {
  set_time_limit(120s)
  (zone, key) = each((Zone.middle, "enter"), (Zone.edge, "space"))
  tab = open_tab("/")
  for level in levels.all {
    for pair in level.puzzle.rack.pairs() {
      tab.visit("/?rack={level.number}")
      type_word(tab, pair.word(zone))
      start = pitches().size

      // Once before the tune starts, and once in the middle of it.
      for pause in [2s, 20s] {
        tab.press(key)
        expect readings(tab).starts_with(pair.word(zone).upper_ascii())
        expect status(tab).ends_with("ring true.")
        wait(pause)
      }

      expect pitches()[start..] == finale_on_show(tab)
    }
  }
}

test "the letters light up as they sound, below the bells and on the staff" {
  tab = open_tab("/")
  _ = solve(tab)
  for (time, letters, part) in [
    (1300ms, "A", "middle"),
    (2700ms, "G", "edge"),
    (1s, "C D", "together"),
  ] {
    wait(time)
    expect tab.texts(css(".tile.sounding")).join(" ") == letters
    expect tab.texts(css(".head.sounding")).join(" ") == letters
    expect tab.texts(css(".now")) == [part]
  }

  wait(5s)
  expect tab.count(css(".sounding, .now")) == 0
}

test "the staff follows the tune downward, and spells both words" {
  tab = open_tab("/")
  _ = solve(tab)
  expect tab.attribute(css(".middle polyline"), "points") == "16,0 50,50 83,100"
  expect tab.texts(css(".middle .head")) == ["C", "A", "T"]
  expect tab.texts(css(".edge .head")) == ["D", "O", "G"]
}

test "moving a bell stops the music" {
  tab = open_tab("/")
  start = solve(tab)
  wait(1s)
  tab.click(each("Clear", "Take down the bell on hook 3"))
  wait(1m)
  expect pitches()[start..] == [9] and tab.count(css(".sounding, .staff")) == 0
}

test "so does turning one, or changing its place" {
  (key, struck) = each(("up", 4), ("left", 0))
  tab = open_tab("/")
  start = solve(tab)
  wait(1s)
  tab.press_in("Turn T and G on hook 3", key)
  wait(1m)
  expect pitches()[start..] == [9, struck]
}

test "turning the sound off silences the music that's playing" {
  tab = open_tab("/")
  start = solve(tab)
  wait(1s)
  tab.click("Sound")
  wait(1m)
  expect pitches()[start..] == [9]
}

test "turning it off ends the notes that are ringing in every tab, and turning it on doesn't" {
  (one, other) = (open_tab("/"), open_tab("/"))
  one.click("Sound")
  expect Speaker.silence.calls.size == 2
  other.click("Sound")
  expect Speaker.silence.calls.size == 2
}

test "a finale goes on while the sound is off, and only its later notes are heard" {
  tab = open_tab("/")
  start = solve(tab)
  wait(1s)
  tab.click("Sound")
  wait(1800ms)
  tab.click("Sound")
  wait(1m)
  expect pitches()[start..] == [9] + dog + both
}

test "playing it again starts over, and never plays twice at once" {
  tab = open_tab("/")
  start = solve(tab)
  wait(1s)
  tab.click("Replay")
  wait(1m)
  expect pitches()[start..] == [9] + cat + dog + both
}

test "a reading can be heard before it's finished" {
  tab = open_tab("/")
  expect tab.is_disabled("Play the edge reading")
  spell(tab, "AC", "OD")
  tab.click("Play the edge reading")
  wait(1m)
  expect pitches()[2..] == [7, 12]
  expect listen(tab, button: "Play the middle reading") == [4, 9]
}

test "a row that isn't solved plays nothing by itself" {
  tab = open_tab("/")
  spell(tab, "CAG", "DOT")
  wait(1m)
  expect pitches().size == 3 and not tab.is_visible("Replay")
}
