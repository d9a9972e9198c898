const tray: List<Text> = ["ip", "dip", "sky", "blue"]

test "a word can be used once, and again only after it's put back" {
  var chant = Chant(tray)
  expect chant.add("sky") and chant.add("ip") and not chant.add("sky")
  chant.remove("sky")
  expect chant.add("sky")
  expect chant.words == ["ip", "sky"]
}

expect Chant.of(tray, ["dip", "ip"])?.words == ["dip", "ip"]
expect Chant.of(tray, ["dip", "dip"]) is none
expect Chant.of(tray, ["dip", "green"]) is none

test "a word moves either way, and the others keep their order" {
  var chant = Chant.of(tray, tray) else panic("the whole tray is a chant")
  chant.move("ip", 2)
  expect chant.words == ["dip", "sky", "ip", "blue"]
  chant.move("blue", 0)
  expect chant.words == ["blue", "dip", "sky", "ip"]
  chant.move("dip", 99)
  expect chant.words == ["blue", "sky", "ip", "dip"]
}

test "moving or removing a word that isn't in the chant does nothing" {
  var chant = Chant(tray)
  _ = chant.add("ip")
  chant.move("sky", 0)
  chant.remove("sky")
  expect chant.words == ["ip"]
}
