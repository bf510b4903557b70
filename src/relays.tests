test "an address needs an @, and has no space or angle bracket" {
  expect is_address(each("a@b.example", "@", "a@b@c", "José@例え.example"))
  expect not is_address(each("", "b.example", "a @b", "a@b ", "<a@b", "a@b>", "a@b\t", "\u{a0}a@b"))
}

test "naming a relay again, in any case, changes nothing" {
  expect named(["B@x", "É@x", "b@X", "a@x", "é@x"]).keys() == ["b@x", "é@x", "a@x"]
}

test "only the whole address is a relay's" {
  civic = named(["noreply@civic.example"])
  expect Route.of("NoReply@Civic.example", civic) == :via("noreply@civic.example")
  expect Route.of(each("", "xnoreply@civic.example", "noreply@civic.example.org"), civic) == :direct
}
