// How the tests' players place their riders: fanned out behind the cattle that are still to go
// through, each on a beat across the line that he pushes along.
import ./animal { Animal }
import ./field { Spot, direction, middle_of }

// Lengths are in meters.
pub data Fan {
  aim: Spot,         // where the cattle are pushed toward
  angles: [F64; 3],  // each rider's, from straight behind them, in radians
  half_beat: F64,
  gap: F64,  // from each rider to the hindmost animal before him
}

// Returns each rider's post and the end of his beat, or nothing if all the cattle are through.
pub fn Fan.beats(self, cattle: [Animal]) -> List<(Spot, Spot)> {
  waiting = cattle.map(animal => animal.spot).filter(spot => not spot.is_beyond_gate())
  middle = middle_of(waiting) else return []
  @angles.map(angle => {
    back = @aim.direction_to(middle).rotate(direction(angle))
    depth = waiting.map(spot => middle.offset_to(spot).dot(back)).max() else panic("some are left")
    station = middle.moved(back * (depth + @gap))
    across = back.perpendicular() * @half_beat
    (station.moved(across), station.moved(-across))
  })
}

// A steady hand gives more room at the first sign of stress.
pub fn Fan.eased_for(self, cattle: [Animal]) -> Fan {
  if cattle.all(animal => animal.mood() is :calm) { self } else { Fan { ..self, gap: 10.0 } }
}
