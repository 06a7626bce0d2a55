// The addresses of racks. An address holds all that's needed to set its rack.
import router
import ./rules/days { Day }
import ./rules/disguise
import ./rules/pair { Pair }
import ./rules/puzzle { DecoyChoice, Puzzle }
import ./rules/themes
import ./rules/words { Length }
import ./saved

pub const longest_clue = 60

pub fn address_of_level(number: Int) -> Href { "/?rack={number}" }

pub fn address_of_day(day: Day) -> Href { "/?day={days.date_of(day)}" }

// A decoy that the maker chose follows the words after a dash, which their code never has.
pub fn address_of(answer: Pair, clue: Str, decoy: DecoyChoice) -> Href {
  ending = if decoy is :own(chosen) { "-{disguise.hide_decoy(chosen)}" } else { "" }
  "/?bells={disguise.hide(answer)}{ending}&decoy={decoy != :no_decoy}&clue={clue}"
}

// Anyone can edit an address, so its words are checked, and its decoy is checked or searched for
// afresh.
pub fn puzzle_at(code: Str, decoy_flag: Bool, clue: Str) -> Puzzle? {
  (words_code, ending) = code.cut('-')
  answer = try disguise.recover(words_code)

  // The maker's own decoy outranks the flag, which a link that's cut short may have lost.
  decoy: DecoyChoice = match ending {
    some(hidden) => :own(try disguise.recover_decoy(hidden))
    none => DecoyChoice.by_page_if(decoy_flag)
  }

  // The form counts a clue's characters, and each of those may take three bytes.
  shown = if clue.is_blank() { "No clue but the bells" } else { clue.first_bytes(3 * longest_clue) }
  Puzzle(answer, shown, decoy) catch _ { return none }
}

pub fn go_to_random_rack(length: Length, has_decoy: Bool, current: Puzzle) {
  ideas = themes.ideas_to_deal(saved.progress, current.rack.answer, length)
  idea = ideas[Random.below(ideas.size)]
  router.push(address_of(idea.answer, idea.clue, DecoyChoice.by_page_if(has_decoy)))
}
