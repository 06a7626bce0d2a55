test "each list is in order, with no repeats, and has only lower-case words of its length" {
  length: Length = each(3, 4, 5, 6)
  listed = of_length(length)
  expect listed.size > 600
  expect listed.all(word => word.size == length and word.bytes.all(letter => letter is 'a'..='z'))
  for i in 1..listed.size { expect listed[i - 1] < listed[i] }
}

test "plurals and other forms of a word count" {
  expect has(each("ring", "rings", "rang", "rung", "ringed", "zoo", "zygote"))
}

test "nothing else does" {
  expect not has(each("", "an", "bel", "Bell", "bell ", "ringing", "café"))
}
