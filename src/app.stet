// What the player is doing with the drive. This module knows nothing about the screen or the keys.
import ./drive { Drive, Gaucho }
import ./fences { Fences, Wing, can_reach, starting_tip, stays_clear }
import ./field { Spot, Vector }
import ./paddock { Paddock }
import ./refusal { Refusal }

const fast_ticks = 4

// What the player's orders go to.
pub type Choice = rider(Gaucho) | all_riders | wing(Wing)

pub type Dialog = help | leaving | paddocks

// Why the last order was refused. `streak` counts the orders that have been refused since there was
// last no notice, which tells a repeated refusal from the one that it replaces.
pub data Notice { refusal: Refusal, streak: Size }

pub type App {
  pub readonly herd_number: u32,
  pub readonly drive: Drive,
  pub choice: Choice = :rider(:cruz),
  pub dialog: Dialog? = none,
  pub is_paused: Bool = false,
  pub is_fast: Bool = false,
  pub readonly notice: Notice? = none,
  earlier_bests: [Int?; 4] = [none; 4],  // in the order of `Paddock`
}

// The number is kept short, so that it's easy to pass to a friend.
pub fn random_herd() -> u32 { u32(Random.below(10_000)) }

pub fn App.new(herd_number: u32, paddock: Paddock = :home) -> App {
  App { herd_number, drive: Drive.new(herd_number, paddock), dialog: :help }
}

pub fn App.paddock(self) -> Paddock { @drive.fences.paddock }

// Starts a fresh day in the same paddock.
pub fn App.start_over(edit self, herd_number: u32) {
  claim @paddock() == (old self).paddock()
  claim every other: Paddock { @earlier_best(other) == (old self).best_score(other) }
  claim every other: Paddock {
    is_no_lower(@best_score(other), (old self).best_score(other))
  }

  @start_day(herd_number, @paddock())
}

pub fn App.start_day(edit self, herd_number: u32, paddock: Paddock) {
  claim @herd_number == herd_number and @paddock() == paddock
  claim every other: Paddock { @earlier_best(other) == (old self).best_score(other) }
  claim every other: Paddock {
    is_no_lower(@best_score(other), (old self).best_score(other))
  }

  earlier_bests = [
    @best_score(:home),
    @best_score(:corner),
    @best_score(:lagoon),
    @best_score(:thicket),
  ]
  self = App { herd_number, drive: Drive.new(herd_number, paddock), earlier_bests }
}

spec fn is_no_lower(now: Int?, before: Int?) -> Bool {
  if before is some(earlier) { now is some(best) and best >= earlier } else { true }
}

fn App.earlier_best(self, paddock: Paddock) -> Int? { @earlier_bests[Int(paddock)] }

// Only a drive that was finished counts, and only in its own paddock.
pub fn App.best_score(self, paddock: Paddock) -> Int? {
  spec counts = paddock == @paddock() and @drive.ending() is not none
  claim is_no_lower(result, @earlier_best(paddock))
  claim if counts { is_no_lower(result, @drive.score()) }
  claim result == @earlier_best(paddock) or (counts and result == @drive.score())

  if paddock != @paddock() or @drive.ending() is none { return @earlier_best(paddock) }
  earlier = @earlier_best(paddock) else return @drive.score()
  max(earlier, @drive.score())
}

pub fn App.is_running(self) -> Bool {
  not @is_paused and @dialog is none and @drive.ending() is none
}

pub fn App.advance(edit self) {
  ticks = if @is_fast { fast_ticks } else { 1 }
  for _ in 0..ticks { @drive.tick() }
}

pub fn App.chosen_riders(self) -> List<Gaucho> {
  match @choice {
    :rider(gaucho) => [gaucho]
    :all_riders => Gaucho.all.map(gaucho => gaucho)
    :wing(_) => []
  }
}

// Moves the chosen posts, or the tip of the chosen wing, by this many meters.
pub fn App.move_choice(edit self, east: i8, south: i8) {
  // The arrows never move an animal, or swing a wing over one.
  claim identical(@drive.herd, old @drive.herd)
  claim every wing: Wing {
    (before, tip) = (old @drive.fences, @drive.fences.tip(wing))
    tip == before.tip(wing)
      or every animal in @drive.herd.cattle { before.swings_clear_of(wing, tip, animal.spot) }
  }

  // A chosen wing goes where it was sent if it may, and otherwise stays.
  claim if old @choice is :wing(wing) {
    before = old @drive.fences
    goal = before.tip(wing).moved(Vector { x: F64(east), y: F64(south) })
    may_go = can_reach(before.paddock, wing, goal)
      and stays_clear(before.paddock, wing, goal)
      and every animal in @drive.herd.cattle { before.swings_clear_of(wing, goal, animal.spot) }
    if may_go { @drive.fences.tip(wing) == goal } else { @drive.fences == before }
  }

  if @choice is :wing(wing) {
    return @move_wing(wing, @drive.fences.tip(wing).moved(Vector { x: F64(east), y: F64(south) }))
  }

  for gaucho in @chosen_riders() { @drive.riders[Int(gaucho)].move_post(east, south) }
  @clear_notice()
}

pub fn App.stretch_beats(edit self, east: i8, south: i8) {
  var reason: Refusal? = none
  for gaucho in @chosen_riders() {
    @drive.riders[Int(gaucho)].stretch_beat(east, south) catch refusal {
      // If riders refuse for different reasons, the player is told of the edge.
      if reason != :beat_at_edge { reason = refusal }
    }
  }

  if reason is some(refusal) { @refuse(refusal) } else { @clear_notice() }
}

pub fn App.clear_beats(edit self) {
  for gaucho in @chosen_riders() { @drive.riders[Int(gaucho)].clear_beat() }
}

pub fn App.reset_wing(edit self, wing: Wing) {
  // Only this wing and the notice change: no post, beat or animal, and not the clock or its pace.
  claim identical(self, App { ..old self, drive: @drive, notice: @notice })
  claim identical(@drive.herd, old @drive.herd) and @drive.riders == old @drive.riders
  claim @drive.ticks_left == old @drive.ticks_left
  spec before = old @drive.fences
  claim every other: Wing {
    other == wing or @drive.fences.tip(other) == before.tip(other)
  }

  // The wing goes back and leaves no notice, unless it would pass over an animal.
  spec start = Fences.new(before.paddock).tip(wing)
  claim if every animal in @drive.herd.cattle { before.swings_clear_of(wing, start, animal.spot) } {
    @drive.fences.tip(wing) == start and @notice is none
  } else {
    @drive.fences == before and @notice is not none
  }

  @move_wing(wing, starting_tip(@paddock(), wing))
}

fn App.move_wing(edit self, wing: Wing, goal: Spot) {
  @drive.move_wing(wing, goal) catch refusal { return @refuse(refusal) }
  @clear_notice()
}

fn App.refuse(edit self, refusal: Refusal) {
  @notice = Notice { refusal, streak: (@notice?.streak else 0) + 1 }
}

pub fn App.clear_notice(edit self) { @notice = none }
