const tray: List<Text> = ["ip", "dip", "sky", "blue"]

test "a word can be used once, and again only after it's put back" {
  var chant = Chant(tray)
  expect chant.add("sky") and chant.add("ip") and not chant.add("sky")
  chant.remove("sky")
  expect chant.add("sky")
  expect chant.words == ["ip", "sky"]
}

expect Chant.of(tray, ["dip", "ip"])?.words == ["dip", "ip"]
expect Chant.of(tray, ["dip", "dip"]) is none
expect Chant.of(tray, ["dip", each("gr33n", "", "Sky")]) is none
expect Chant.of(tray, ["I'd", "i’D"]) is none

test "a chant is the player's own just while it has a word from outside the tray" {
  var chant = Chant(tray)
  expect chant.add("sky") and not chant.is_own()
  expect chant.add("Green") and chant.is_own() and chant.own_words() == ["Green"]
  chant.remove("Green")
  expect not chant.is_own() and chant.tray == tray
}

test "a word can be rewritten as any that isn't elsewhere in the chant" {
  var chant = Chant.of(tray, ["ip", "green", "sky"]) else panic("it's a chant")
  chant.rewrite(0, each("GREEN", "sky", "r2d2"))
  expect chant.words == ["ip", "green", "sky"]
  chant.rewrite(1, "GREEN")
  chant.rewrite(0, "blue")
  expect chant.words == ["blue", "GREEN", "sky"]
}

test "a word moves either way, and the others keep their order" {
  var chant = Chant.of(tray, tray) else panic("the whole tray is a chant")
  chant.move("ip", 2)
  expect chant.words == ["dip", "sky", "ip", "blue"]
  chant.move("blue", 0)
  expect chant.words == ["blue", "dip", "sky", "ip"]
  chant.move("dip", 99)
  expect chant.words == ["blue", "sky", "ip", "dip"]
}

test "moving or removing a word that isn't in the chant does nothing" {
  var chant = Chant(tray)
  _ = chant.add("ip")
  chant.move("sky", 0)
  chant.remove("sky")
  expect chant.words == ["ip"]
}
