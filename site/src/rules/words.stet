// The built-in word list. Its words are in lower case, and lists/ has a file for each length.

pub const shortest = 3
pub const longest = 6

pub type Length = Int where shortest <= it <= longest

const three_letters = split(three_file)
const four_letters = split(four_file)
const five_letters = split(five_file)
const six_letters = split(six_file)

const three_file: Str = embed "lists/three.txt"
const four_file: Str = embed "lists/four.txt"
const five_file: Str = embed "lists/five.txt"
const six_file: Str = embed "lists/six.txt"

fn split(file: Str) -> List<Text> { file.words().list().map(word => Text(word)) }

pub fn of_length(length: Length) -> [Text] {
  match length {
    3 => three_letters
    4 => four_letters
    5 => five_letters
    else => six_letters
  }
}

// Returns the listed word that has exactly these letters.
pub fn find(letters: [u8]) -> Text? {
  length = try Length.of(letters.size)
  of_length(length).first_where(word => word.bytes == letters)
}

pub fn has(word: Str) -> Bool { find(word.bytes) is not none }
