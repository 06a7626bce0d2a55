// The built-in word list. Its words are in lower case, and lists/ has a file for each length.

pub const shortest = 3
pub const longest = 6

pub type Length = Int where shortest <= it <= longest

type WordList { length: Int, words: List<Text> }
  claim every word in @words { word.size == @length and is_all_letters(word) }
  claim every i in 1..@words.size { @words[i - 1] < @words[i] }

const three_letters = WordList(three_file, 3)
const four_letters = WordList(four_file, 4)
const five_letters = WordList(five_file, 5)
const six_letters = WordList(six_file, 6)

const three_file: Str = embed "lists/three.txt"
const four_file: Str = embed "lists/four.txt"
const five_file: Str = embed "lists/five.txt"
const six_file: Str = embed "lists/six.txt"

// Only the build calls this, so a word that doesn't belong in its list stops the build.
fn WordList.new(file: Str, length: Int) -> WordList {
  words = file.words().list().map(word => Text(word))
  if words.first_where(word => word.size != length or not is_all_letters(word)) is some(word) {
    panic("`{word}` isn't {length} lower-case letters")
  }

  for i in 1..words.size {
    if words[i - 1] >= words[i] { panic("`{words[i]}` is repeated, or out of order") }
  }

  WordList { length, words }
}

pub fn is_all_letters(text: Str) -> Bool { text.bytes.all(byte => byte is 'a'..='z') }

pub fn of_length(length: Length) -> [Text] {
  claim every word in result { word.size == length and is_all_letters(word) }
  claim has_no_repeats(result)

  match length {
    3 => three_letters.words
    4 => four_letters.words
    5 => five_letters.words
    else => six_letters.words
  }
}

pub spec fn has_no_repeats<T: Equal + Exact>(items: [T]) -> Bool {
  every later in 0..items.size {
    every earlier in 0..later { items[earlier] != items[later] }
  }
}

pub spec fn is_listed(word: Str) -> Bool {
  shortest <= word.size <= longest and of_length(word.size).has(word)
}

// Returns the listed word that has exactly these letters.
pub fn find(letters: [u8]) -> Text? {
  length = try Length.of(letters.size)
  of_length(length).first_where(word => word.bytes == letters)
}

pub fn has(word: Str) -> Bool {
  claim result == is_listed(word)

  find(word.bytes) is not none
}
