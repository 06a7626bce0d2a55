import ./helpers { some_pair }
import ./words

test "someone's own decoy turns up in every place, from rack to rack" {
  length: words.Length = each(3, 6)
  places = List.filled_by(60, index => {
    plain = Puzzle(some_pair(length, u16(index * 9), 100), "", false)
    plain.with_own_decoy(bell.cast('q', 'z')).rack.decoy
  })

  for place in 0..=length { expect places.has(some(place)) }
}
