// One afternoon's work, from the first step until dusk or the last animal.
import random { Rng }
import ./fences { Fences, Wing, can_reach, stays_clear }
import ./field { Spot, at, fence_x, ticks_per_second }
import ./herd { Herd, head_count, is_fair_step, moved_by_sight }
import ./paddock { Paddock }
import ./rider { Rider }
import ./score { Percent }

pub const day_ticks = 5 * 60 * ticks_per_second

// The calm falls by half for each 30 seconds that the whole herd spends at full stress.
const half_calm_strain = F64(30 * ticks_per_second * head_count)

pub table Gaucho | title: Str {
  fierro         | "Fierro"
  cruz           | "Cruz"
  sombra         | "Sombra"
}

pub type Ending = all_through | dusk
type Ticks = Int where 0 <= it <= day_ticks

pub type Drive {
  pub readonly herd: Herd,
  pub readonly fences: Fences,
  pub readonly ticks_left: Ticks = day_ticks,
  pub riders: [Rider; 3],  // in the order of `Gaucho`
  strain: F64 = 0.0,       // every animal's stress, added up over every tick
  rng: Rng,
}
  // No animal is ever lost.
  claim @herd.cattle.size == 200

  // Nor is one ever in water or brush.
  claim every animal in @herd.cattle { @fences.paddock.is_open_ground(animal.spot) }

pub fn Drive.new(seed: Int, paddock: Paddock = :home) -> Drive {
  claim result.fences.paddock == paddock
  claim result.fences == Fences.new(paddock)

  var rng = random.new(seed)
  herd = Herd.new(edit rng)
  riders = [Rider.new(at(3.0, 7.0)), Rider.new(at(3.0, 21.0)), Rider.new(at(3.0, 35.0))]
  Drive { herd, fences: Fences.new(paddock), riders, rng }
}

pub fn Drive.ending(self) -> Ending? {
  spec all_through = every animal in @herd.cattle { animal.spot.x >= fence_x }
  claim (result == :all_through) == all_through
  claim (result == :dusk) == (@ticks_left == 0 and not all_through)

  if @herd.tally() == head_count { :all_through } else if @ticks_left == 0 { :dusk } else { none }
}

pub fn Drive.tick(edit self) {
  claim if (old self).ending() is none {
    @ticks_left == old @ticks_left - 1
  } else {
    identical(self, old self)
  }

  // Each rider takes one stride, and the cattle respond to the riders where they then are.
  claim if (old self).ending() is none {
    spots = [@riders[0].spot, @riders[1].spot, @riders[2].spot]
    moved_by_sight(old @herd.cattle, @herd.cattle, spots, @fences, old @rng)
      and every i in 0..3 { @riders[i] == after_stride((old @riders)[i]) }
  }

  // The fences that stop them are the ones that the player has set.
  claim @fences == old @fences
  claim every i in 0..head_count {
    is_fair_step((old @herd.cattle)[i], @herd.cattle[i], @fences)
  }

  // Every animal's stress counts against the calm.
  claim if (old self).ending() is none {
    identical(@strain, old @strain + @herd.cattle.sum(animal => animal.stress))
  }

  if @ending() is not none { return }
  for edit rider in @riders { rider.tick() }
  @herd.tick(@riders.map(rider => rider.spot), @fences, edit @rng)
  @strain += @herd.cattle.sum(animal => animal.stress)
  @ticks_left -= 1
}

// This is `Rider.tick` for claims, which can't edit a rider.
fn after_stride(take rider: Rider) -> Rider {
  rider.tick()
  rider
}

// Carries a wing's tip to `goal`, or fails with a Refusal.
pub fn Drive.move_wing(edit self, wing: Wing, goal: Spot) {
  // Nothing but the wing moves, and a refusal changes nothing.
  claim identical(self, Drive { ..old self, fences: @fences })
  claim @fences.paddock == (old @fences).paddock
  claim every other: Wing {
    other == wing or @fences.tip(other) == (old @fences).tip(other)
  }

  claim if fails { @fences == old @fences }

  // The wing goes where it was sent, unless that's out of its reach, across water or brush, or
  // over one of the herd.
  claim if succeeds { @fences.tip(wing) == goal }
  claim succeeds
    == (can_reach(@fences.paddock, wing, goal)
      and stays_clear(@fences.paddock, wing, goal)
      and every animal in @herd.cattle { (old @fences).swings_clear_of(wing, goal, animal.spot) })

  @fences.move_tip(wing, goal, @herd.cattle.map(animal => animal.spot))
}

pub fn Drive.calm(self) -> Percent {
  (100.0 * F64(0.5).pow(@strain / half_calm_strain)).round().to_int(0, 100)
    else panic("strain is never negative")
}

pub fn Drive.score(self) -> Int {
  // Each head is worth 2 to 10 points, and only finishing before dusk adds to that.
  spec is_early = @herd.tally() == 200 and @ticks_left > 0
  claim 2 * @herd.tally() <= result <= 10 * @herd.tally() + if is_early { 200 } else { 0 }
  claim if not is_early { result == score.points(@herd.tally(), @calm(), 0) }

  to_spare = if @ending() == :all_through { @ticks_left * 100 / day_ticks } else { 0 }
  score.points(@herd.tally(), @calm(), to_spare)
}

pub proof fn a_better_drive_never_scores_less(better: Drive, worse: Drive) {
  require better.herd.tally() >= worse.herd.tally()
  require better.calm() >= worse.calm()
  require better.ticks_left >= worse.ticks_left

  claim better.score() >= worse.score()
}

// Three seconds are worth a point, if the herd was at least half calm.
pub proof fn finishing_sooner_scores_more(sooner: Drive, later: Drive) {
  require sooner.ending() == :all_through and later.ending() == :all_through
  require sooner.calm() == later.calm() and sooner.calm() >= 50
  require sooner.ticks_left >= later.ticks_left + 3 * ticks_per_second

  claim sooner.score() > later.score()
}

// A whole herd that's brought through, even at dusk, beats any day that's 13 points less calm.
pub proof fn calm_work_beats_rough_work(calm: Drive, rough: Drive) {
  require calm.ending() == :all_through and calm.calm() >= rough.calm() + 13

  claim calm.score() > rough.score()
}
