import ./animal { Kind }
import ./cattle { steer_at }
import ./drive { set_down }
import ./fences { Fences }
import ./paddock { Paddock }
import ./terminals { Mark, as_shown, cells_of, hue, is_green }
import ./wings { any_fences, tip_places }

fn drawn(drive: Drive, columns: Int, rows: Int, palette: ColorSupport = :true_color) -> Frame {
  var frame = Frame.new((columns, rows))
  draw(edit frame, drive, [:cruz], palette)
  frame
}

// For tests that draw just a part of the picture. `second` is how far into the day it is.
fn painter_for(
  columns: Int,
  rows: Int,
  chosen_riders: [Spot] = [],
  paddock: Paddock = :home,
  palette: ColorSupport = :true_color,
  second: Int = 0,
) -> Painter {
  Painter {
    layout: Layout { columns, rows, fences: Fences.new(paddock) },
    lighting: Lighting { palette, lateness: F64(second) / 300.0 },
    chosen_riders,
  }
}

test "the fence has one gap, and the riders, wings and cattle are all in the picture" {
  (paddock, expected) = each(
    (Paddock.home, "#########   #########"),
    (Paddock.corner, "###############   ###"),
    (Paddock.lagoon, "#########   #########"),
    (Paddock.thicket, "###   ###############"),
  )
  cells = cells_of(drawn(Drive.new(1, paddock), 80, 21))
  expect cells.map(row => if row[58].glyph is '╫' | '█' { "#" } else { " " }).join("") == expected
  marks = cells.join([])
  expect "12345".chars.all(key => marks.count(mark => mark.glyph == key) == 1)
  expect marks.count(mark => is_one_of(mark.glyph, "→↘↓↙←↖↑↗>v<^")) > 180
}

test "an animal is drawn the way it faces, and marked if the rider is in its blind spot" {
  painter = painter_for(2, 1, [field.at(5.0, 5.0)])
  (degrees, glyph, color) = each(
    (0.0, '⇨', unaware_color),
    (90.0, '↓', calm_color),
    (180.0, '←', calm_color),
    (-45.0, '↗', calm_color),
  )
  var frame = Frame.new((2, 1))
  heading = field.direction(F64(degrees).to_radians())
  painter.draw_animal(edit frame, steer_at(field.at(10.0, 5.0), heading))
  mark = cells_of(frame)[0][0]
  expect mark.glyph == glyph and mark.style.color == color
}

test "an animal is marked if the thicket hides the rider from it" {
  (paddock, look) = each((Paddock.lagoon, Look.calm), (Paddock.thicket, Look.unaware))
  painter = painter_for(2, 1, [field.at(each(45.0, 51.0), 23.0)], paddock)
  steer = steer_at(field.at(53.0, 23.0), field.direction(tau / 2.0))
  expect painter.look_of(steer) == look
}

// On a frame of 80 by 42, each cell is one meter square.
test "a rider and his ring are drawn where he is, and not at his post" {
  var drive = Drive.new(1)
  drive.riders[1].move_post(46, 0)
  cells = cells_of(drawn(drive, 80, 42))
  expect cells[21][3].glyph == '2' and cells[21][49].glyph == '●'

  grass = cells[0][30].style.background
  (x, is_in_ring) = each((13, true), (14, false), (48, false))
  expect (cells[21][x].style.background != grass) == is_in_ring
}

test "an uneasy or circling animal has its own color" {
  painter = painter_for(2, 1)
  (stress, color) = each((0.1, calm_color), (0.4, uneasy_color), (0.8, circling_color))
  var frame = Frame.new((2, 1))
  animal = Animal { ..steer_at(field.at(10.0, 5.0)), stress }
  painter.draw_animal(edit frame, animal)
  expect cells_of(frame)[0][0].style.color == color
}

test "a cow is marked once she misses her calf" {
  var drive = Drive.new(1)
  expect not drawn(drive, 80, 42).text().contains("!")

  drive.riders[1].move_post(28, 0)
  for _ in 0..200 { drive.tick() }
  drive.riders[1].move_post(-28, 0)
  for _ in 0..200 { drive.tick() }
  cow = drive.herd.cattle.first_where(cow => cow.misses_calf(drive.fences) and cow.pivot is none)
    else panic("riding into the herd parted no cow from her calf")
  expect cells_of(drawn(drive, 80, 42))[cow.spot.y / 1000][cow.spot.x / 1000].glyph == '!'
}

test "a frame of any size can be drawn" {
  (columns, rows) = (each(0, 1, 2, 3, 79, 500), each(0, 1, 2, 20, 150))
  expect drawn(Drive.new(1, each(Paddock.all)), columns, rows).text().contains("3")
    == (columns >= 2 and rows >= 1)
}

// The glyphs that point each way, clockwise from east.
const pointing: [Str; 8] = [
  "→⇨⇒➡>▷⊃►", "↘⬂⇘⬊", "↓⇩⇓⬇v▽∪▼", "↙⬃⇙⬋", "←⇦⇐⬅<◁⊂◄", "↖⬁⇖⬉", "↑⇧⇑⬆^△∩▲", "↗⬀⇗⬈",
]

fn is_one_of(glyph: Char, glyphs: Str) -> Bool { glyphs.char_list().has(glyph) }

fn is_animal(glyph: Char) -> Bool { glyph == '!' or pointing.any(way => is_one_of(glyph, way)) }

fn is_calf(glyph: Char) -> Bool { is_one_of(glyph, ">v<^▷▽◁△⊃∪⊂∩►▼◄▲") }

test "an animal that stands beside a wing is still in the picture" {
  var drive = Drive.new(1)
  drive.move_wing(:north, field.at(38.0, 14.0))

  // On a terminal of 80 by 24, it shares a cell with the wing.
  expect drive.herd.cattle[149].spot == field.at(41.024, 14.611)
  expect is_animal(cells_of(drawn(drive, 80, 21))[7][41].glyph)
}

test "a wing still shows where cattle stand beside it" {
  var drive = Drive.new(1)
  expect not cells_of(drawn(drive, 80, 21)).any(row => row.any(mark => mark.style.reverse))

  drive.move_wing(:north, field.at(38.0, 14.0))
  row = cells_of(drawn(drive, 80, 21))[7]
  expect row[39..41].map(mark => mark.glyph) == ['─', '─']
  expect row[39..43].map(mark => mark.style.reverse) == [false, false, true, false]
}

type Columns = Int where 40 <= it <= 120
type Rows = Int where 10 <= it <= 45
type Spread = Int where 0 <= it <= 6

// Moves a wing's tip by this many meters.
fn Drive.shift_wing(edit self, wing: Wing, east: Int, south: Int) {
  @move_wing(wing, @fences.tip(wing).moved(Vector { x: F64(east), y: F64(south) }))
}

// Opens each wing by this many meters, and runs it out until it meets the herd.
fn Drive.run_wings_out(edit self, north: Spread, south: Spread) {
  @shift_wing(:north, 0, 4 - north)
  @shift_wing(:south, 0, south - 4) catch :wing_across(:brush) {}
  for wing in Wing.all {
    for _ in 0..9 {
      @shift_wing(wing, -2, 0) catch _ { break }
    }
  }
}

// The tip of each wing shows an animal, in reverse, if there's one in its cell, and else a number.
// Returns the wings that have an animal there.
fn check_wing_tips(drive: Drive, columns: Columns, rows: Rows) -> List<Wing> {
  layout = Layout { columns, rows, fences: drive.fences }
  cells = cells_of(drawn(drive, columns, rows))
  var occupied = List<Wing>()
  for wing in Wing.all {
    tip = layout.tip_cell(wing)
    if drive.riders.any(rider => layout.cell_of(rider.spot) == tip) { continue }

    Mark { glyph, style } = cells[tip.row][tip.column]
    if drive.herd.cattle.any(animal => layout.cell_of(animal.spot) == tip) {
      expect is_animal(glyph) and style.reverse
      occupied.push(wing)
    } else {
      expect glyph == ['4', '5'][Int(wing)]
    }
  }

  occupied
}

test "only a rider's number can hide an animal that's still to be driven" (
  seed: u16,
  north: Spread,
  south: Spread,
  columns: Columns,
  rows: Rows,
  paddock: Paddock,
) {
  var drive = Drive.new(seed, paddock)
  drive.run_wings_out(north, south)
  drive.riders[1].move_post(20, 0)
  drive.riders[1].stretch_beat(12, 6)

  layout = Layout { columns, rows, fences: drive.fences }
  cells = cells_of(drawn(drive, columns, rows))
  for animal in drive.herd.cattle {
    cell = layout.cell_of(animal.spot)
    glyph = cells[cell.row][cell.column].glyph
    expect is_animal(glyph) or glyph is '1'..='3'
  }

  _ = check_wing_tips(drive, columns, rows)
}

// Returns a day whose cattle are out of every wing's way.
fn with_clear_ground(paddock: Paddock) -> Drive {
  var drive = Drive.new(1, paddock)
  for id in 0..200 { set_down(edit drive, steer_at(field.at(70.0, 21.0), id: id)) }

  drive
}

// Checks what's drawn of a wing with its tip here, on a terminal of 80 by 24 or more.
fn check_wing(take drive: Drive, wing: Wing, tip: Spot, columns: Int, rows: Int) {
  drive.move_wing(wing, tip)
  cells = cells_of(drawn(drive, columns, rows))
  number = ['4', '5'][Int(wing)]
  row = cells.find_where(marks => marks.any(mark => mark.glyph == number))
    else panic("the number doesn't show")

  // The edge of the field has a part of the wing just when its tip is there.
  edge = [0, rows - 1][Int(wing)]
  is_shut = drive.fences.tip(wing).y is 0 | 41_999
  expect (row == edge) == is_shut
  expect is_shut or not cells[edge].any(mark => is_one_of(mark.glyph, rails))

  // Timber leads from its number to its own gatepost, which the number may be on.
  column = cells[row].find_where(mark => mark.glyph == number) else panic("it's in this row")
  post = drive.fences.gatepost(wing)
  post_y = if wing is :north { post.y - 1 } else { post.y }
  post_cell = Cell { column: 58 * columns / 80, row: post_y * rows / 42_000 }
  expect cells[post_cell.row][post_cell.column].glyph is '█' | '4' | '5'
  expect joined_to(Cell { column, row }, cells).has(post_cell)
}

// Returns the cells of timber that are joined to this one, side to side or corner to corner.
fn joined_to(start: Cell, cells: [List<Mark>]) -> List<Cell> {
  var found: List<Cell> = [start], done = 0
  while found.get(done) is some(cell) {
    done += 1
    for row in cell.row - 1..=cell.row + 1 {
      for column in cell.column - 1..=cell.column + 1 {
        mark = cells.get(row)?.get(column) else continue
        if is_one_of(mark.glyph, rails + "╫█") { found.push_unique(Cell { column, row }) }
      }
    }
  }

  found
}

const rails = "─\u{2572}│\u{2571}"

test "on 80 by 24, a wing is drawn truly wherever the keys can put it" {
  set_time_limit(120s)
  (paddock, wing) = (each(Paddock.all), each(Wing.all))
  drive = with_clear_ground(paddock)
  for tip in tip_places(paddock, wing) { check_wing(drive, wing, tip, 80, 21) }
}

test "a wing that's drawn clear of the lagoon's corner is still unbroken" {
  (x, y, columns, rows) = each((36.0, 10.0, 120, 26), (36.0, 12.0, 120, 39), (38.0, 12.0, 121, 57))
  check_wing(with_clear_ground(:lagoon), :north, field.at(x, y), columns, rows)
}

type WideColumns = Int where 80 <= it <= 200
type TallRows = Int where 21 <= it <= 70

test "on a larger terminal too, a wing is drawn truly" (
  paddock: Paddock,
  seed: Int,
  columns: WideColumns,
  rows: TallRows,
) {
  set_time_limit(120s)
  drive = with_clear_ground(paddock)
  var rng = random.new(seed)
  for _ in 0..4 {
    fences = any_fences(paddock, edit rng)
    for wing in Wing.all { check_wing(drive, wing, fences.tip(wing), columns, rows) }
  }
}

test "the number of a rolled-up wing gives way to the cattle that pass, on the fence too" {
  set_time_limit(120s)
  var drive = Drive.new(1), passed = Set<Wing>()
  for wing in Wing.all { drive.move_wing(wing, drive.fences.gatepost(wing)) }
  for second in 0..150 {
    if second % 3 == 0 {
      for edit rider in drive.riders { rider.move_post(1, 0) }
    }

    for _ in 0..10 { drive.tick() }

    // On 20 rows, each tip is in a gatepost's cell.
    passed.extend(check_wing_tips(drive, 80, 20))
  }

  expect passed.size == 2
}

test "the ring around a rider shows on a terminal with 16 colors" {
  var without_ring = Frame.new((80, 21))
  draw(edit without_ring, Drive.new(1), [], :ansi16)
  expect as_shown(drawn(Drive.new(1), 80, 21, :ansi16), :ansi16).runs()
    != as_shown(without_ring, :ansi16).runs()
}

type Second = Int where 0 <= it <= 300

// Returns what a player can make out in each cell of the grass: its color, and any mark on it.
fn Painter.grass_as_seen(self) -> List<List<(Color, Char)>> {
  var frame = Frame.new((@layout.columns, @layout.rows))
  @draw_grass(edit frame)
  cells_of(as_shown(frame, @lighting.palette)).map(row => row.map(mark => {
    Style { color, background, .. } = mark.style
    is_legible = color != background or color is :usual
    (background, if is_legible { mark.glyph } else { ' ' })
  }))
}

test "the whole edge of a ring shows, on any terminal and at any hour" (
  palette: ColorSupport,
  second: Second,
  rider: Spot,
  columns: Columns,
  rows: Rows,
  paddock: Paddock,
) {
  bare = painter_for(columns, rows, [], paddock, palette, second)
  without_ring = bare.grass_as_seen()
  with_ring = Painter { ..bare, chosen_riders: [rider] }.grass_as_seen()
  is_near = List.filled_by(rows, row => {
    List.filled_by(
      columns,
      column => rider.distance_to(bare.layout.middle_of(Cell { column, row })) < 11.0,
    )
  })

  for row in 1..rows - 1 {
    for column in 1..columns - 1 {
      is_marked = with_ring[row][column] != without_ring[row][column]
      is_well_inside = is_near[row - 1][column]
        and is_near[row + 1][column]
        and is_near[row][column - 1]
        and is_near[row][column + 1]
      if not is_well_inside { expect is_marked == is_near[row][column] }
    }
  }
}

type Condition = calm | blind | uneasy | circling

// Draws one animal, which faces this many eighths of a turn from east, and returns its cell.
fn mark_as_seen(
  condition: Condition,
  kind: Kind,
  eighths: Int,
  spot: Spot,
  palette: ColorSupport,
) -> Mark {
  heading = field.direction(F64(eighths) * tau / 8.0)
  stress = match condition {
    :calm | :blind => 0.0
    :uneasy => 0.4
    :circling => 0.8
  }

  rider = spot.moved(heading * if condition is :blind { -5.0 } else { 5.0 })
  painter = painter_for(20, 7, [rider], palette: palette)
  var frame = Frame.new((20, 7))
  painter.draw_animal(edit frame, Animal { id: 0, spot, heading, stress, kind })
  cell = painter.layout.cell_of(spot)
  cells_of(as_shown(frame, palette))[cell.row][cell.column]
}

test "on any terminal, a mark tells how an animal is, which way it faces and if it's a calf" {
  palette = each(ColorSupport.all)
  (in_the_open, by_wing) = (field.at(20.0, 21.0), field.at(53.0, 15.0))
  var seen = List<Mark>()
  for condition in Condition.all {
    for (kind, turn) in [(Kind.steer, 1), (Kind.calf(1), 2)] {
      for point in 0..8 / turn {
        marks = [in_the_open, by_wing].map(spot => {
          mark_as_seen(condition, kind, point * turn, spot, palette)
        })

        for mark in marks {
          expect not seen.has(mark)
          expect is_one_of(mark.glyph, pointing[point * turn])
            and is_calf(mark.glyph) == (kind is :calf(_))
          expect tui.display_width("{mark.glyph}") == 1
        }

        seen.extend(marks)
      }
    }
  }
}

// A small field, with ground in and out of a ring on each side of the fence.
fn small_painter(second: Int, palette: ColorSupport, paddock: Paddock) -> Painter {
  painter_for(8, 3, [field.at(52.0, 21.0)], paddock, palette, second)
}

test "with 16 colors, no animal stands on its own hue, anywhere or at any hour" {
  color = each(calm_color, unaware_color, uneasy_color, circling_color, searching_color)
  paddock = each(Paddock.all)
  for second in 0..=300 {
    painter = small_painter(second, :ansi16, paddock)
    var frame = Frame.new((painter.layout.columns, painter.layout.rows))
    for y in 0..42 by 14 {
      for x in 0..80 by 6 {
        painter.mark_animal(edit frame, field.at(F64(x), F64(y)), "→", Style { color })
      }
    }

    cells = cells_of(as_shown(frame, :ansi16)).join([])
    expect cells.size == painter.layout.columns * painter.layout.rows
    for Mark { glyph, style } in cells {
      expect glyph == '→' and hue(style.color) != hue(style.background)
    }
  }
}

test "with 256 colors, just the pasture is green, all day and in a ring too" {
  paddock = each(Paddock.all)
  for second in 0..=300 {
    painter = small_painter(second, :ansi256, paddock)
    for row in painter.grass_as_seen() {
      for column, (background, _) in row {
        expect is_green(background) == (column >= painter.layout.fence_column())
      }
    }
  }
}

test "water and brush fill their own cells, with marks that nothing else has, on any terminal" {
  (paddock, palette) = (each(Paddock.all), each(ColorSupport.all))
  var drive = Drive.new(1, paddock)
  drive.riders[0].stretch_beat(8, 0)
  for y, row in cells_of(as_shown(drawn(drive, 80, 42, palette), palette)) {
    for x, Mark { glyph, style } in row {
      expect (glyph == '≈') == (paddock is :lagoon and 46 <= x < 50 and 16 <= y < 26)
      expect (glyph == '#') == (paddock is :thicket and 46 <= x < 52 and 18 <= y < 28)
      if glyph is '≈' | '#' {
        expect not is_animal(glyph) and (style.color is :usual or style.color != style.background)
      }
    }
  }
}

test "a wing that passes close by water or brush isn't drawn across it" {
  (paddock, wing) = (each(Paddock.lagoon, Paddock.thicket), each(Wing.all))
  var fences = Fences.new(paddock)
  for tip in tip_places(paddock, wing) {
    fences.move_tip(wing, tip, [])
    layout = Layout { columns: 80, rows: 21, fences }
    expect layout.wing_cells(wing).all(cell => layout.obstacle_at(cell) is none)
  }
}

test "water and brush hide no rider, post or beat" {
  var drive = Drive.new(1, each(Paddock.lagoon, Paddock.thicket))
  drive.riders[1].move_post(44, 0)
  drive.riders[1].stretch_beat(0, 4)
  drive.riders[0].move_post(46, 12)
  for _ in 0..90 { drive.riders[0].tick() }
  cells = cells_of(drawn(drive, 80, 42))
  expect [21, 23, 25].map(y => cells[y][47].glyph) == ['●', '·', '○']
  expect cells[19][49].glyph == '1'
}

test "water and brush hide no animal that shares a cell with them" {
  var drive = Drive.new(1, each(Paddock.lagoon, Paddock.thicket))
  layout = Layout { columns: 21, rows: 7, fences: drive.fences }
  occupied = drive.herd.cattle.map(animal => layout.cell_of(animal.spot))
  expect occupied.any(cell => layout.obstacle_at(cell) is not none)

  cells = cells_of(drawn(drive, 21, 7))
  expect occupied.all(cell => is_animal(cells[cell.row][cell.column].glyph))
}

test "no cow is marked as seeking her calf while the whole herd circles" {
  var drive = Drive.new(1)
  for edit rider in drive.riders { rider.move_post(28, 0) }
  for _ in 0..300 { drive.tick() }
  expect drive.herd.cattle.all(animal => animal.mood() is :circling)
  expect not drawn(drive, 80, 21).text().contains("!")
}

// Whether this is true of the animal, by the key that the help gives.
fn is_true_of(animal: Animal, glyph: Char, color: Color, fences: Fences) -> Bool {
  is_seeking = animal.misses_calf(fences) and animal.pivot is none
  if glyph == '!' { return is_seeking and color == searching_color }
  not is_seeking
    and is_calf(glyph) == (animal.kind is :calf(_))
    and is_one_of(glyph, "⇨⬂⇩⬃⇦⬁⇧⬀▷▽◁△") == (color == unaware_color)
    and is_one_of(glyph, "⇒⇘⇓⇙⇐⇖⇑⇗⊃∪⊂∩") == (color == uneasy_color)
    and is_one_of(glyph, "➡⬊⬇⬋⬅⬉⬆⬈►▼◄▲") == (color == circling_color)
    and (color == circling_color) == (animal.pivot is not none)
    and (color == uneasy_color) == (animal.mood() is :uneasy)
}

test "as a herd is upset and settles, each mark is true of an animal in its cell" {
  set_time_limit(120s)
  var drive = Drive.new(each(2, 3))
  layout = Layout { columns: 80, rows: 21, fences: drive.fences }
  for second in 0..45 {
    if second == 0 { drive.riders[1].move_post(28, 0) }
    if second == 15 { drive.riders[1].move_post(-28, 0) }
    for _ in 0..10 { drive.tick() }

    for row, marks in cells_of(drawn(drive, 80, 21)) {
      for column, Mark { glyph, style } in marks {
        if not is_animal(glyph) { continue }
        expect drive.herd.cattle.any(animal => {
          layout.cell_of(animal.spot) == Cell { column, row }
            and is_true_of(animal, glyph, style.color, drive.fences)
        })
      }
    }
  }
}
