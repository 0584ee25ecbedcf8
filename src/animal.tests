import ./cattle { cow_and_calf, facing, steer_at }
import ./field { at, direction }

test "the shoulder is square to the heading, and the blind spot is 60 degrees wide" {
  for heading in 0..360 by 15 {
    steer = steer_at(at(20.0, 20.0), facing(heading))
    for angle in -179..180 by 2 {
      expected: Bearing = match angle.abs() {
        0..=90 => :ahead_of_shoulder
        91..=150 => :behind_shoulder
        else => :blind_spot
      }

      expect steer.bearing_of(steer.spot.moved(facing(heading + angle) * 5.0)) == expected
    }
  }
}

test "an animal sees its neighbors, but not itself or those behind its tail or far away" {
  spots = [at(20.0, 20.0), at(23.0, 20.0), at(17.0, 20.0), at(19.0, 23.0), at(40.0, 20.0)]
  cattle = List.filled_by(spots.size, id => steer_at(spots[id], id: id))
  sight = cattle[0].look([at(15.0, 21.0), at(15.0, 25.0)], cattle, :home)
  expect sight.cattle.map(other => other.id) == [1, 3]
  expect sight.riders == [at(15.0, 25.0)]
}

test "the shoulder and the edge of the blind spot are right to a tenth of a degree" {
  heading = facing(each(0, 37, 135, 270))
  steer = steer_at(at(20.0, 20.0), heading)
  (degrees, expected) = each(
    (89.9, Bearing.ahead_of_shoulder),
    (90.1, Bearing.behind_shoulder),
    (149.9, Bearing.behind_shoulder),
    (150.1, Bearing.blind_spot),
  )
  way = heading.rotate(direction(F64(degrees).to_radians() * each(-1.0, 1.0)))
  for meters in [0.5, 2.0, 11.0, 19.0] {
    expect steer.bearing_of(steer.spot.moved(way * meters)) == expected
  }
}

test "a cow sees cattle as far as 12 m, and her calf further, even through fences and each other" {
  spots = [at(50.0, 15.0), at(79.0, 15.0), at(51.0, 15.0), at(62.0, 15.0), at(62.001, 15.0)]
  cattle = List.filled_by(spots.size, id => steer_at(spots[id], id: id))
  (cow, _) = cow_and_calf(spots[0], spots[1])
  expect cow.look([], cattle, :home).cattle.map(other => other.id) == [1, 2, 3]
}

test "brush hides whatever is behind it, in it or on its edge, and water hides nothing" {
  (eye, spot, is_hidden) = each(
    (at(44.0, 23.0), at(54.0, 23.0), true),
    (at(44.0, 23.0), at(47.0, 23.0), true),
    (at(44.0, 23.0), at(46.0, 23.0), true),
    (at(44.0, 23.0), at(45.999, 23.0), false),
    (at(44.0, 20.0), at(48.0, 16.0), true),
    (at(44.0, 20.0), at(48.0, 15.999), false),
    (at(44.0, 28.0), at(54.0, 28.0), true),
    (at(44.0, 28.001), at(54.0, 28.001), false),
  )
  paddock = each(Paddock.all)
  (cow, calf) = cow_and_calf(eye, spot)
  sight = cow.look([spot], [cow, each(calf, steer_at(spot, id: 2))], paddock)
  seen = if is_hidden and paddock is :thicket { 0 } else { 1 }
  expect sight.riders.size == seen and sight.cattle.size == seen
}

test "a cow misses a calf that's over 5 m away, or behind the fence or a wing" {
  (spot, calf, is_missed) = each(
    (at(20.0, 20.0), at(25.0, 20.0), false),
    (at(20.0, 20.0), at(25.001, 20.0), true),
    (at(57.0, 21.0), at(59.0, 21.0), false),
    (at(57.0, 5.0), at(59.0, 5.0), true),
    (at(55.0, 15.0), at(55.0, 17.0), true),
  )
  (cow, _) = cow_and_calf(spot, calf)
  expect cow.misses_calf(Fences.new()) == is_missed
}

test "a cow misses a calf that's just across the water, or a corner of the brush" {
  (paddock, (cow, _)) = each(
    (Paddock.lagoon, cow_and_calf(at(45.6, 21.0), at(50.4, 21.0))),
    (Paddock.thicket, cow_and_calf(at(45.0, 20.0), at(48.0, 17.0))),
  )
  expect cow.misses_calf(Fences.new(paddock)) and not cow.misses_calf(Fences.new(:home))
}
