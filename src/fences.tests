import ./field { at }

test "the gate lets cattle through both ways, and the fence doesn't" {
  fences = Fences.new()
  expect fences.allow(at(57.9, 21.0), at(58.1, 21.0))
  expect fences.allow(at(58.1, 21.0), at(57.9, 21.0))

  y = each(0.0, 10.0, 18.0, 24.0, 41.0)
  expect not fences.allow(at(57.9, y), at(58.1, y))
  expect not fences.allow(at(58.1, y), at(57.9, y))
}

test "a wing stops a step through it or onto it, but not one around its tip" {
  var fences = Fences.new()
  fences.move_tip(:north, at(48.0, 18.0), [])
  expect not fences.allow(at(50.0, 17.9), at(50.0, each(18.0, 18.1)))
  expect fences.allow(at(47.9, 17.9), at(47.9, 18.1))
  expect fences.allow(at(47.0, 18.0), at(47.9, 18.0))
}

test "a wing stays within its length, on its own side and in the near paddock" {
  var fences = Fences.new()
  fences.move_tip(:south, at(34.0, 24.0), [])
  expect fences.move_tip(:south, at(33.0, 24.0), []) fails :wing_too_long
  expect fences.move_tip(:south, at(50.0, 20.0), []) fails :wing_past_middle
  expect fences.move_tip(:north, at(50.0, 22.0), []) fails :wing_past_middle
  expect fences.move_tip(:north, at(59.0, 10.0), []) fails :wing_past_fence
}

test "a wing can't be swung over an animal or run out through one, but can swing away" {
  var fences = Fences.new()
  fences.move_tip(:north, at(48.0, 18.0), [])
  expect fences.move_tip(:north, at(48.0, 14.0), [at(50.0, 17.0)]) fails :cattle_in_the_way
  expect fences.move_tip(:north, at(46.0, 18.0), [at(47.0, 18.0)]) fails :cattle_in_the_way
  fences.move_tip(:north, at(46.0, 18.0), [at(45.0, 18.0)])
  fences.move_tip(:north, at(46.0, 20.0), [at(50.0, 17.0)])
}

test "the two wings can shut the gate" {
  var fences = Fences.new()
  for wing in Wing.all { fences.move_tip(wing, at(58.0, 21.0), []) }
  y = each(19.0, 21.0, 23.0)
  expect not fences.allow(at(58.1, y), at(57.9, y))
}

test "water stops a step onto its edge or across its corner, but not one beside it" {
  fences = Fences.new(:lagoon)
  expect not fences.allow(at(45.9, 21.0), at(46.0, 21.0))
  expect not fences.allow(at(48.0, 26.1), at(48.0, 26.0))
  expect not fences.allow(at(49.9, 15.9), at(50.1, 16.1))
  expect fences.allow(at(45.999, 10.0), at(45.999, 30.0))
  expect fences.allow(at(49.9, 15.899), at(50.1, 16.099))
}

test "a wing is refused for the water after its other limits, but before cattle in the way" {
  var fences = Fences.new(:lagoon)
  expect fences.move_tip(:north, at(30.0, 18.0), []) fails :wing_too_long
  expect fences.move_tip(:north, at(48.0, 22.0), []) fails :wing_past_middle
  expect fences.move_tip(:north, at(48.0, 18.0), [at(53.0, 17.0)]) fails :wing_across(:water)
  expect fences.move_tip(:north, at(52.0, 18.0), [at(53.0, 17.0)]) fails :cattle_in_the_way
}
