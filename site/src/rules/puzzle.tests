import ./helpers { some_pair }
import ./words

test "someone's own decoy turns up in every place, from rack to rack" {
  length: words.Length = each(3, 6)
  places = List.filled_by(60, index => {
    answer = some_pair(length, u16(index * 9), 100)
    Puzzle(answer, "", :own(bell.cast('q', 'z'))).rack.decoy
  })

  for place in 0..=length { expect places.has(some(place)) }
}
