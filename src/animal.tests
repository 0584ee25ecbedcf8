import ./field { at, direction }

fn facing(degrees: Int) -> Vector { direction(F64(degrees).to_radians()) }

test "the shoulder is square to the heading, and the blind spot is 60 degrees wide" {
  for heading in 0..360 by 15 {
    cow = Animal { id: 0, spot: at(20.0, 20.0), heading: facing(heading) }
    for angle in -179..180 by 2 {
      expected: Bearing = match angle.abs() {
        0..=90 => :ahead_of_shoulder
        91..=150 => :behind_shoulder
        else => :blind_spot
      }

      expect cow.bearing_of(cow.spot.moved(facing(heading + angle) * 5.0)) == expected
    }
  }
}

test "an animal sees its neighbors, but not itself or those behind its tail or far away" {
  spots = [at(20.0, 20.0), at(23.0, 20.0), at(17.0, 20.0), at(19.0, 23.0), at(40.0, 20.0)]
  cattle = List.filled_by(spots.size, id => Animal { id, spot: spots[id], heading: facing(0) })
  sight = cattle[0].look([at(15.0, 21.0), at(15.0, 25.0)], cattle)
  expect sight.cattle.map(other => other.id) == [1, 3]
  expect sight.riders == [at(15.0, 25.0)]
}
