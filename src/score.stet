// What a day's work is worth.
import ./herd { head_count }

pub type Tally = Int where 0 <= it <= head_count
pub type Percent = Int where 0 <= it <= 100

// Each head beyond the gate is worth from 2 to 10 points, by how calm the herd was kept. Each
// percent of the day that's left when the last goes through adds up to 2 more.
pub fn points(tally: Tally, calm: Percent, day_to_spare: Percent) -> Int {
  (tally * (200 + 8 * calm) + 2 * day_to_spare * calm) / 100
}

expect points(0, 100, 0) == 0 and points(200, 0, 50) == 400
expect points(150, 100, 0) == 1500 and points(200, 100, 25) == 2050
