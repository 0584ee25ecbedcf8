// What the screen shows: the lines above and below the field, and how the wings look on it.
import random
import ./animal { Animal }
import ./app { set_down }
import ./cattle { cow_and_calf }
import ./fences { Wing }
import ./field { Spot, at }
import ./paddock { Paddock }
import ./player { Player, down, left, right, up }
import ./stalls { pen_of }
import ./terminals { cells_of }

const penned_news = "penned behind a wing. Move its tip off the boundary."

fn is_open_ground(glyph: Char) -> Bool { glyph is ' ' | ',' | '\'' | '"' }

// Returns the field's cells in one column, from north to south.
fn Player.field_column(edit self, x: Int) -> List<Char> {
  frame = @frame()
  cells_of(frame)[1..frame.rows - 2].map(row => row[x * frame.columns / 80].glyph)
}

// Returns how many rows there are between a wing's number and its own edge of the field. They have
// to be open ground.
fn Player.gap_after(edit self, wing: Wing, keys: Str) -> Int {
  column = @field_column(@tip_after(wing, keys).x / 1000)
  from_edge = if wing is :north { column } else { column.reversed() }
  rows = from_edge.find(['4', '5'][Int(wing)]) else panic("the number doesn't show")
  expect from_edge[..rows].all(is_open_ground)
  rows
}

// Returns what's drawn down the fence between the gateposts, with a space for open ground.
fn Player.gateway(edit self) -> Text {
  fence = @field_column(58).map(glyph => if is_open_ground(glyph) { " " } else { "{glyph}" })
  fence.join("").split_text("█").get(1) else panic("there's no gatepost")
}

// Sets a calf down behind the north wing, and its mother, who has just seen it, beyond the gate.
fn Player.part_a_pair(edit self) {
  (cow, calf) = cow_and_calf(at(62.0, 21.0), at(56.0, 4.0))
  for animal in [cow, calf] { set_down(edit @app, animal) }
}

test "the tally, the clock and all the keys fit on a small terminal" {
  var player = Player.new()
  screen = player.wait(10)
  expect screen.starts_with(" 0/200 beyond the gate") and screen.contains("4:59 until dusk")
  expect screen.contains("q quit") and player.press("4").contains("q quit")
}

test "the bottom line says what x does to a wing and to a rider, and fits whole" {
  var player = Player.new()
  for_wing = player.press(" {each(4, 5)}").lines()[23].trim()
  expect for_wing.contains("move the wing's tip x reset") and for_wing.ends_with("q quit")
  for_rider = player.press("2").lines()[23].trim()
  expect for_rider.contains("x stand") and not for_rider.contains("x reset")
}

test "the top line names the paddock" {
  paddock = each(Paddock.all)
  var player = Player.new(paddock)
  expect player.press("").lines()[0].trim().ends_with(" {paddock.title}")
}

test "a refusal that's repeated is explained for three seconds more" {
  var player = Player.new(:lagoon)
  notice = "The wing can't cross the lagoon."
  expect player.press(" 4{left.repeat(5)}").contains(notice) and player.wait(29).contains(notice)
  expect player.press(left).contains(notice) and player.wait(29).contains(notice)
  expect player.wait(2).contains("The herd is grazing.")
}

test "a refusal gets its three seconds even if the last notice went with no frame in between" {
  var player = Player.new(:thicket)
  notice = "The wing can't cross the thicket."
  expect player.status(" 5{down}").contains(notice)
  (delay, keys) = each((2s, "x{down}"), (3s, "{down}"))
  player.session.advance(delay)
  expect player.status(keys).contains(notice) and player.wait(29).contains(notice)
  expect player.wait(1).contains("The herd is grazing.")
}

// Each leaves the paused day in Thicket as it found it, so it brings the same notice every time.
// That's "" if it clears any notice.
table Order  | keys: Str    | notice: Str? {
  south_wing | "5\x1b[B"    | "The wing can't cross the thicket."
  beat       | "1wwwwx"     | "The beat is at the edge of the paddock."
  put_back   | "5x"         | ""
  choose     | "2"          | none
  start_over | "qr 5\x1b[B" | "The wing can't cross the thicket."
}

table Pause | tenths: Int {
  brief     | 1
  half      | 15
  nearly    | 29
  whole     | 30
}

test "whatever came before, each refusal is explained for three seconds or until the next order" (
  steps: [(Order, Pause); 16],
) {
  var player = Player.new(:thicket), notice = "", age = 0
  _ = player.press(" ")
  for (order, pause) in steps {
    if order.notice is some(latest) { (notice, age) = (latest, 0) }
    _ = player.press(order.keys)
    age += pause.tenths
    player.session.advance(100ms * pause.tenths)
    is_shown = age < 30 and not notice.is_empty()
    expect player.status().contains(if is_shown { notice } else { "The herd is grazing." })
  }
}

test "a wing's number gives way to an animal, and comes back" {
  var player = Player.new()
  animal = player.press(" ").lines()[8].char_list()[38]
  expect player.press("4{left.repeat(7)}").lines()[8].char_list()[38] == animal
  expect player.press(right).lines()[8].char_list()[40] == '4'
}

test "a gap of 2 m between a tip and the boundary shows, and a shut one doesn't" {
  var player = Player.at_start(each((80, 24), (80, 25), (120, 40)))
  expect player.gap_after(:north, "\r 4{up.repeat(6)}{left.repeat(4)}") == 1
  expect player.gap_after(:south, "5{down.repeat(6)}{left.repeat(4)}") == 1
  expect player.app.drive.fences.tip(:south) == at(44.0, 40.0)
  expect player.gap_after(:south, down) == 0
  expect player.gap_after(:south, up) == 1
  expect player.gap_after(:north, "4{up}") == 0
}

test "in Corner the south wing's gap shows from the start, and again after x" {
  var player = Player.new(:corner)
  expect player.gap_after(:south, " ") == 1
  expect player.gap_after(:south, "5{down}") == 0
  expect player.gap_after(:south, "x") == 1
  expect player.app.drive.fences.tip(:south) == at(52.0, 40.0)
}

test "the gate looks open only where the wings leave it open" {
  var player = Player.new()
  expect player.tip_after(:north, " 4{right.repeat(3)}{down.repeat(3)}") == at(58.0, 20.0)
  expect player.gateway() == "4  "
  expect player.tip_after(:south, "5{right.repeat(3)}{up.repeat(3)}") == at(58.0, 22.0)
  expect player.gateway() == "4 5"
}

test "the player is warned before the herd circles" {
  var player = Player.new()
  _ = player.press("f0{right.repeat(12)}")
  var news = ""
  for _ in 0..40 { news.add(player.wait(1).lines()[22]) }
  (earlier, later) = news.cut_text("circling!")
  expect earlier.contains("uneasy") and later is not none
}

test "once the herd has settled, the player is told how many cows are looking for a calf" {
  var player = Player.new(herd: 7)
  _ = player.press("f{right.repeat(14)}")
  _ = player.wait(50)
  _ = player.press(left.repeat(14))
  player.run_until(drive => drive.herd.cattle.all(animal => animal.mood() is :calm))

  parted = player.app.drive.herd.cattle.count(cow => cow.misses_calf(player.app.drive.fences))
  expect parted > 1 and player.press("").contains(" {parted} cows are looking for a calf.")
}

test "the status line counts the cattle that are penned behind both wings" {
  var player = Player.new()
  expect player.status(" 4{up.repeat(7)}").contains("The herd is grazing.")
  expect player.app.drive.fences.tip(:north) == at(52.0, 0.0)
  player.part_a_pair()
  expect player.status().contains(" 1 {penned_news} ") and player.status().ends_with("PAUSED")

  expect player.tip_after(:south, "5{down.repeat(7)}") == at(52.0, 41.999)
  steers = player.app.drive.herd.cattle.filter(animal => animal.kind is :steer)
  for i, spot in [at(56.0, 38.0), at(57.0, 36.0), at(52.0, 38.0)] {
    set_down(edit player.app, Animal { ..steers[i], spot })
  }

  expect player.status().contains(" 3 {penned_news}")
  expect player.status(up).contains(" 1 {penned_news}")
  expect player.status("4{down}").contains("1 cow is looking for a calf.")
}

type PressesWest = Int where 0 <= it <= 9
type PressesBack = Int where 0 <= it <= 1

test "wherever the wings and the cattle are, the count of those that are penned is exact" (
  paddock: Paddock,
  tips: [(PressesWest, PressesBack); 2],
  seed: Int,
) {
  var player = Player.new(paddock), rng = random.new(seed)
  for i, (west, back) in tips {
    (out, inward) = [(up, down), (down, up)][i]
    _ = player.press(
      "{i + 4}{right.repeat(3)}{out.repeat(9)}{left.repeat(west)}{inward.repeat(back)}"
    )
  }

  fences = player.app.drive.fences
  for animal in copy player.app.drive.herd.cattle {
    x = [57_999, 58_001, 34_000 + rng.below(26_000), 50_000 + rng.below(8000)][rng.below(4)]
    spot = Spot { x, y: [0, 41_999, rng.below(42_000), rng.below(42_000)][rng.below(4)] }
    if fences.allow(spot, spot) { set_down(edit player.app, Animal { ..animal, spot }) }
  }

  // Moving a rider's post clears any notice.
  news = player.status("1{up}")
  penned = player.app.drive.herd.cattle.count(animal => pen_of(animal.spot, fences) is not none)
  if penned > 0 {
    expect news.contains(" {penned} {penned_news}")
  } else {
    expect not news.contains("penned")
  }
}

test "a refusal, circling and uneasy cattle are told of before penned ones" {
  var player = Player.new()
  _ = player.press(" 4{up.repeat(7)}")
  player.part_a_pair()
  expect player.status("1wwww").contains("The beat is at the edge of the paddock.")
  expect player.status("s").contains(" 1 {penned_news}")

  (stress, news) = each((0.3, "1 uneasy."), (0.7, "1 circling!"))
  set_down(edit player.app, Animal { ..player.app.drive.herd.cattle[199], stress })
  expect player.status().contains(news)
}

type Width = Int where 0 <= it <= 100
type Height = Int where 0 <= it <= 30

test "any keys can be pressed on a screen of any size" (
  choices: [u8; 24],
  columns: Width,
  rows: Height,
  paddock: Paddock,
) {
  var player = Player.at_start((columns, rows), paddock)
  _ = player.press("\r")
  for choice in choices {
    events = player.session.active_events()
    player.session.send_event(events[choice % events.size])
    expect player.wait(1).lines().size <= rows
    if player.session.has_quit() { return }
  }
}
