import ./helpers { every_bell, some_pair }

// Links that people have shared depend on this.
expect hide(Pair { middle: "cat", edge: "dog" }) == "nssjba"
expect hide_decoy(bell.cast('j', 'm')) == "ue"

test "any pair comes back from its code" (first: u16, gap: u16) {
  answer = some_pair(each(3, 4, 5, 6), first, gap)
  expect recover(hide(answer)) == answer
}

test "a code that's cut short or mangled is refused" {
  expect recover(each("nssjb", "NSSJBA", "nss jb", "nsséa")) is none
}

test "every decoy comes back from its code, which is never its own two letters" {
  for decoy in every_bell() {
    code = hide_decoy(decoy)
    expect recover_decoy(code) == decoy and not decoy.bears(code[0], code[1])
  }
}
