// No cow stalls. The Watch that judges this goes by where her calf is, and not by what she
// believes.
import math { tau }
import random { Rng }
import ./animal { Animal }
import ./cattle { cow_and_calf, facing, steer_at }
import ./fences { Fences, Wing }
import ./field { Spot, Vector, at, direction }
import ./geometry { Corner }
import ./instinct
import ./paddock { Paddock }
import ./player { Player, down, left, up }
import ./wings { any_fences }

// Where each cow has been, a tick at a time, for as long as she's been calm, over 11 m from every
// rider and over 5 m from her calf.
type Watch { trails: Map<Size, List<Spot>> = Map() }

// Call this after each tick. Returns a cow who has stalled: she has kept within half a meter of one
// spot for 15 seconds of her trail, and no wing pens her from her calf.
fn Watch.find_stall(edit self, cattle: [Animal], riders: [Spot], fences: Fences) -> Animal? {
  for cow in cattle {
    :cow(memory) = cow.kind else continue
    calf = cattle[memory.id].spot
    is_free = cow.mood() is :calm and not riders.any(rider => rider.is_within(11_000, cow.spot))
    edit trail = @trails.get_or_insert(cow.id, [])
    if is_free and not cow.spot.is_within(5000, calf) {
      trail.push(cow.spot)
    } else {
      trail.clear()
    }

    is_standing = trail.size >= 150 and fits_in_square_meter(trail.last_items(150))
    if is_standing and pen_of(cow.spot, fences) == pen_of(calf, fences) { return cow }
  }

  none
}

fn Watch.has_been_apart_for(self, seconds: Int) -> Bool {
  @trails.any((_, trail) => trail.size >= 10 * seconds)
}

// All that's within half a meter of one spot does.
fn fits_in_square_meter(spots: [Spot]) -> Bool {
  spots.all(a => spots.all(b => a.x - b.x <= 1000 and a.y - b.y <= 1000))
}

// Returns the wing that pens this spot: its tip is at the boundary, and it stands to the west.
pub fn pen_of(spot: Spot, fences: Fences) -> Wing? {
  Wing.all.first_where(wing => {
    (post, tip) = (fences.gatepost(wing), fences.tip(wing))
    share = F64(spot.y - post.y) / F64(tip.y - post.y)
    tip.y is 0 | 41_999 and 0.0 < F64(58_000 - spot.x) < share * F64(58_000 - tip.x)
  })
}

fn any_way(edit rng: Rng) -> Vector { direction(rng.float() * tau) }

// Returns open ground from a millimeter to a few meters off a wing, the fence, water or brush.
fn by_an_edge(fences: Fences, edit rng: Rng) -> Spot {
  var edges = Wing.all.map(wing => (fences.gatepost(wing), fences.tip(wing)))
    + [(at(58.0, 0.0), at(58.0, 42.0))]
  if fences.paddock.obstacle is some(obstacle) {
    area = obstacle.area
    edges += Corner.all.map(corner => (area.outside(corner, 0.0), area.outside(corner.next(), 0.0)))
  }

  loop {
    (from, to) = edges[rng.below(edges.size)]
    along = [0.0, 0.05, 1.0, rng.float(), rng.float()][rng.below(5)]
    off = any_way(edit rng) * [0.002, 0.05, 1.0, 4.0][rng.below(4)]
    spot = from.moved(from.offset_to(to) * along + off)
    if fences.allow(spot, spot) and spot.x != 58_000 { return spot }
  }
}

// The cow is animal 0 and her calf is animal 1. Only she moves, so no crowd ever makes way for her.
fn check_that_she_gets_there(take cattle: List<Animal>, fences: Fences, edit rng: Rng) {
  var watch = Watch {}
  for _ in 0..1800 {
    cattle[0] = instinct.next(cattle[0], [], cattle, fences, rng.float() * 2.0 - 1.0)
    expect watch.find_stall(cattle, [], fences) == none
    if cattle[0].spot.is_within(5000, cattle[1].spot) { break }
  }

  expect cattle[0].spot.is_within(5000, cattle[1].spot)
}

fn check_in_thicket(fences: Fences, start: Spot, last_seen: Spot, goal: Spot) {
  var rng = random.new(1)
  for degrees in 0..360 by 5 {
    (cow, calf) = cow_and_calf(start, goal, last_seen, facing(degrees))
    check_that_she_gets_there([cow, calf], fences, edit rng)
  }
}

// Plays out the day, in which no cow may stall, or be free for a minute and not reach her calf.
fn Player.watch_cows(edit self) {
  var watch = Watch {}
  while @app.is_running() {
    @run_for(100ms)
    drive = @app.drive
    riders = drive.riders.map(rider => rider.spot)
    expect watch.find_stall(drive.herd.cattle, riders, drive.fences) == none
    expect not watch.has_been_apart_for(60)
  }
}

test "a cow searches behind the thicket if a wing has shut off where she last saw her calf" {
  var fences = Fences.new(:thicket)
  fences.move_tip(:north, at(44.0, 0.0), [])
  check_in_thicket(fences, at(40.0, 4.0), at(54.0, 1.0), at(55.0, 30.0))
}

test "a cow who's pressed against a wing finds her way around its tip" {
  var fences = Fences.new(:thicket)
  fences.move_tip(:north, at(36.0, 4.0), [])
  check_in_thicket(fences, at(40.436, 4.404), at(54.0, 5.0), at(54.0, 5.0))
}

// From just off the southeast corner, and from nowhere near it, the way north is straight.
test "a cow isn't held at a corner by a way that only just clears the thicket and a wing" {
  check_in_thicket(Fences.new(:thicket), at(52.2, 28.1), at(51.861, 2.843), at(50.5, 13.0))
}

type CrowdSize = Int where 0 <= it <= 60

test "by any edge and in any crowd, a cow goes to her calf without stalling" (
  seed: Int,
  crowd: CrowdSize,
) {
  set_time_limit(120s)
  var rng = random.new(seed)
  for paddock in Paddock.all {
    fences = any_fences(paddock, edit rng)
    (start, goal) = (by_an_edge(fences, edit rng), by_an_edge(fences, edit rng))
    if pen_of(start, fences) != pen_of(goal, fences) { continue }

    elsewhere = by_an_edge(fences, edit rng)
    last_seen = [start, goal, elsewhere][rng.below(3)]
    (cow, calf) = cow_and_calf(start, goal, last_seen, any_way(edit rng))
    var cattle: List<Animal> = [cow, Animal { ..calf, heading: any_way(edit rng) }]
    for id in 2..2 + crowd {
      spot = start.moved(any_way(edit rng) * rng.float() * 4.0)
      cattle.push(steer_at(spot, any_way(edit rng), id))
    }

    check_that_she_gets_there(cattle, fences, edit rng)
  }
}

test "no cow stalls in a herd that was pressed against water or brush" {
  set_time_limit(120s)
  (paddock, herd) = each((Paddock.lagoon, 85), (Paddock.lagoon, 72), (Paddock.thicket, 13))
  var player = Player.new(paddock, u32(herd))
  player.open()
  for _ in 0..14 { player.nudge() }
  player.run_for(12s)
  expect player.press(left.repeat(30)).contains("2:00 until dusk")
  player.watch_cows()
}

test "no cow stalls in a herd that was pressed against the fence" {
  set_time_limit(120s)
  var player = Player.new(:corner, 9017)
  _ = player.press("4{down.repeat(2)}{left.repeat(3)}5{up.repeat(2)}{left.repeat(3)}")
  player.post_arc()
  for _ in 0..20 { player.nudge(after: 8s) }
  player.run_for(4s)
  _ = player.press("x{left.repeat(30)}")
  player.watch_cows()
}
