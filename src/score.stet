// What a day's work is worth.
import ./herd { head_count }

pub type Tally = Int where 0 <= it <= head_count
pub type Percent = Int where 0 <= it <= 100

// Each head beyond the gate is worth from 2 to 10 points, by how calm the herd was kept. Each
// percent of the day that's left when the last goes through adds up to 2 more.
pub fn points(tally: Tally, calm: Percent, day_to_spare: Percent) -> Int {
  (tally * (200 + 8 * calm) + 2 * day_to_spare * calm) / 100
}

pub proof fn more_cattle_or_more_calm_never_scores_less(
  tally: Tally,
  more_cattle: Tally,
  calm: Percent,
  more_calm: Percent,
  spare: Percent,
) {
  require tally <= more_cattle and calm <= more_calm

  claim points(tally, calm, spare) <= points(more_cattle, more_calm, spare)
}

// A whole herd that's brought through at dusk beats one that's 13 points less calm, however fast.
pub proof fn haste_does_not_pay(calm: Percent, rough: Percent, spare: Percent) {
  require rough + 13 <= calm

  claim points(200, rough, spare) < points(200, calm, 0)
}

expect points(0, 100, 0) == 0 and points(200, 0, 50) == 400
expect points(150, 100, 0) == 1500 and points(200, 100, 25) == 2050
