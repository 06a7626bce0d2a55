// The addresses of racks that aren't numbered. An address holds all that's needed to set its rack.
import router
import ./rules/bell { Bell }
import ./rules/days { Day }
import ./rules/disguise
import ./rules/pair { Pair }
import ./rules/puzzle { Puzzle }
import ./rules/themes
import ./rules/words { Length }
import ./saved

pub const longest_clue = 60

// A decoy that the maker chose follows the words after a dash, which their code never has.
pub fn address_of(answer: Pair, clue: Str, wants_decoy: Bool, own_decoy: Bell? = none) -> Href {
  ending = if own_decoy is some(decoy) { "-{disguise.hide_decoy(decoy)}" } else { "" }
  "/?bells={disguise.hide(answer)}{ending}&decoy={wants_decoy}&clue={clue}"
}

pub fn address_of_day(day: Day) -> Href { "/?day={days.date_of(day)}" }

// Anyone can edit an address, so its words are checked, and its decoy is checked or searched for
// afresh.
pub fn puzzle_at(code: Str, clue: Str, wants_decoy: Bool) -> Puzzle? {
  (words_code, decoy_code) = code.cut('-')
  answer = try disguise.recover(words_code)

  // The form counts a clue's characters, and each of those may take three bytes.
  shown = if clue.is_blank() { "No clue but the bells" } else { clue.first_bytes(3 * longest_clue) }
  if decoy_code is some(hidden) {
    decoy = try disguise.recover_decoy(hidden)
    return (Puzzle(answer, shown, false).with_own_decoy(decoy)) catch _ { return none }
  }

  Puzzle(answer, shown, wants_decoy) catch _ { return none }
}

pub fn go_to_random_rack(length: Length, wants_decoy: Bool, current: Puzzle) {
  ideas = themes.ideas_to_deal(saved.progress, current.rack.answer, length)
  idea = ideas[Random.below(ideas.size)]
  router.push(address_of(idea.answer, idea.clue, wants_decoy))
}
