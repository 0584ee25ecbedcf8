// Draws the field from above, stretched to fill a frame.
import colors { ColorSupport }
import math { tau }
import random
import extra/tui { Color, Frame, Style }
import ./animal { Animal }
import ./app { Choice }
import ./drive { Drive, Gaucho, day_ticks }
import ./fences { Fences, Wing }
import ./field { Spot, Vector, fence_x }
import ./instinct { flight_zone }
import ./keys { key_for }
import ./paddock { Obstacle }

pub data Shade { red: F64, green: F64, blue: F64 }
Shade is vector

const dry_grass = Shade { red: 72.0, green: 70.0, blue: 34.0 }
const fresh_grass = Shade { red: 34.0, green: 84.0, blue: 38.0 }
const deep_water = Shade { red: 10.0, green: 56.0, blue: 116.0 }
const undergrowth = Shade { red: 24.0, green: 28.0, blue: 14.0 }
const twilight = Shade { red: 34.0, green: 22.0, blue: 54.0 }
const sunlight = Shade { red: 240.0, green: 230.0, blue: 160.0 }

pub const timber: Color = :rgb(214, 164, 104)
const ink: Color = :rgb(20, 16, 12)
pub const calm_color: Color = :rgb(245, 238, 222)
pub const uneasy_color: Color = :rgb(255, 205, 40)
pub const circling_color: Color = :rgb(255, 95, 75)
const unaware_color: Color = :rgb(120, 170, 255)
pub const searching_color: Color = :rgb(255, 140, 230)

// How an animal is drawn. Each look has glyphs of its own, since a terminal may have no colors or
// styles. They go clockwise from east.
pub table Look | grown: Str | calf: Str | color: Color   | meaning: Str {
  calm         | "→↘↓↙←↖↑↗" | ">v<^"    | calm_color     | "calm"
  unaware      | "⇨⬂⇩⬃⇦⬁⇧⬀" | "▷▽◁△"    | unaware_color  | "can't see your rider"
  uneasy       | "⇒⇘⇓⇙⇐⇖⇑⇗" | "⊃∪⊂∩"    | uneasy_color   | "uneasy"
  circling     | "➡⬊⬇⬋⬅⬉⬆⬈" | "►▼◄▲"    | circling_color | "circling"
}

// In a small font a double arrow is much like a hollow one, so the uneasy are underlined too.
pub fn Look.style(self) -> Style { Style { color: @color, underline: self is :uneasy } }

// How water and brush are drawn: a glyph, in a color, on ground of this shade.
pub data Texture { glyph: Str, color: Color, ground: Shade }

pub table texture(obstacle: Obstacle) -> Texture {
  :water => Texture { glyph: "≈", color: :rgb(70, 200, 215), ground: deep_water }
  :brush => Texture { glyph: "#", color: :rgb(80, 190, 70), ground: undergrowth }
}

pub table poncho(gaucho: Gaucho) -> Color {
  :fierro => :rgb(255, 150, 70)
  :cruz   => :rgb(110, 225, 235)
  :sombra => :rgb(170, 240, 110)
}

// The picture shows the flight zones of the `chosen` riders, and which cattle can't see them.
pub fn draw(edit frame: Frame, drive: Drive, chosen: [Gaucho], palette: ColorSupport) {
  if frame.columns < 2 or frame.rows < 1 { return }

  ground = Ground {
    columns: frame.columns,
    rows: frame.rows,
    lateness: 1.0 - F64(drive.ticks_left) / F64(day_ticks),
    chosen_riders: chosen.map(gaucho => drive.riders[Int(gaucho)].spot),
    fences: drive.fences,
    palette,
  }

  ground.draw_grass(edit frame)
  for gaucho in Gaucho.all { ground.draw_beat(edit frame, drive, gaucho) }
  for wing in Wing.all { ground.draw_wing(edit frame, wing) }
  for wing in Wing.all {
    badge(edit frame, ground.tip_cell(wing), :wing(wing), timber)
  }

  for animal in drive.herd.cattle { ground.draw_animal(edit frame, animal) }
  for cow in drive.herd.cattle {
    if cow.seeks_calf(drive.fences) {
      ground.mark_animal(edit frame, cow.spot, "!", Style { color: searching_color })
    }
  }

  ground.draw_fence(edit frame)
  for gaucho in Gaucho.all {
    cell = ground.cell_of(drive.riders[Int(gaucho)].spot)
    badge(edit frame, cell, :rider(gaucho), poncho(gaucho))
  }
}

// How the field lies on the frame, and how it's lit. `lateness` goes from 0 to 1 at dusk.
type Ground {
  columns: Size,
  rows: Size,
  lateness: F64,
  chosen_riders: List<Spot>,
  fences: Fences = Fences.new(),
  palette: ColorSupport = :true_color,
} where columns >= 2 and rows >= 1

data Cell { column: Int, row: Int }

fn Ground.fence_column(self) -> Int { fence_x * @columns / field.width }

// Each side of the fence is scaled by itself, so that rounding can't draw an animal on the wrong
// one.
fn Ground.cell_of(self, spot: Spot) -> Cell {
  claim (result.column >= @fence_column()) == spot.is_beyond_gate()
  claim 0 <= result.column < @columns and 0 <= result.row < @rows

  fence = @fence_column()
  column = if spot.is_beyond_gate() {
    fence + (spot.x - fence_x) * (@columns - fence) / (field.width - fence_x)
  } else {
    spot.x * fence / fence_x
  }

  Cell { column, row: spot.y * @rows / field.height }
}

fn Ground.middle_of(self, cell: Cell) -> Spot {
  Spot {
    x: (2 * cell.column + 1) * field.width / (2 * @columns),
    y: (2 * cell.row + 1) * field.height / (2 * @rows),
  }
}

fn Ground.is_pasture(self, cell: Cell) -> Bool { cell.column >= @fence_column() }

// The east and south edges have no width, so they don't get cells of their own.
fn Ground.obstacle_at(self, cell: Cell) -> Obstacle? {
  obstacle = try @fences.paddock.obstacle
  first = @cell_of(Spot { x: obstacle.area.west, y: obstacle.area.north })
  last = @cell_of(Spot { x: obstacle.area.east - 1, y: obstacle.area.south - 1 })
  is_inside = first.column <= cell.column <= last.column and first.row <= cell.row <= last.row
  if is_inside { obstacle } else { none }
}

fn Ground.is_in_ring(self, cell: Cell) -> Bool {
  middle = @middle_of(cell)
  @chosen_riders.any(rider => rider.distance_to(middle) < flight_zone)
}

fn Ground.is_on_edge_of_ring(self, cell: Cell) -> Bool {
  @is_in_ring(cell) and [(-1, 0), (1, 0), (0, -1), (0, 1)].any(((across, down)) => {
    next = Cell { column: cell.column + across, row: cell.row + down }
    0 <= next.column < @columns and 0 <= next.row < @rows and not @is_in_ring(next)
  })
}

fn Ground.shade(self, cell: Cell) -> Shade {
  @light(cell, if @is_pasture(cell) { fresh_grass } else { dry_grass })
}

fn Ground.light(self, cell: Cell, bare: Shade) -> Shade {
  lit = bare.mix(twilight, 0.75 * @lateness * @lateness)
  if @is_in_ring(cell) { lit.mix(sunlight, 0.12) } else { lit }
}

fn Ground.color(self, cell: Cell) -> Color {
  // With 16 colors, water and brush are on black, like the rest of the near paddock.
  if @palette is not :ansi16 and @obstacle_at(cell) is some(obstacle) {
    return @light(cell, texture(obstacle).ground).color()
  }

  @grass_color(cell)
}

fn Ground.grass_color(self, cell: Cell) -> Color {
  // With 16 colors, dry grass would round to the yellow of the uneasy cattle.
  if @palette is :ansi16 and not @is_pasture(cell) { return :black }

  // With 256, fresh grass would round to gray. These are the two darkest greens.
  if @palette is :ansi256 and @is_pasture(cell) {
    return :numbered(if @is_in_ring(cell) { 28 } else { 22 })
  }

  @shade(cell).color()
}

fn Shade.mix(self, other: Shade, share: F64) -> Shade { self + (other - self) * share }

fn Shade.color(self) -> Color { :rgb(channel(@red), channel(@green), channel(@blue)) }

fn channel(level: F64) -> u8 { u8(level.to_int_clamped(0, 255)) }

fn Ground.mark(self, edit frame: Frame, cell: Cell, glyph: Str, color: Color) {
  frame.put(cell.column, cell.row, glyph, Style { color, background: @color(cell) })
}

// An animal that shares a cell with a wing is drawn in reverse, so that neither is lost from view.
// One that shares a cell with water or brush is drawn on the grass that it's really on.
fn Ground.mark_animal(self, edit frame: Frame, spot: Spot, glyph: Str, coat: Style) {
  cell = @cell_of(spot)
  is_by_wing = @is_wing_tip(cell) or Wing.all.any(wing => @wing_cells(wing).has(cell))
  style = Style { ..coat, background: @grass_color(cell), reverse: is_by_wing }
  frame.put(cell.column, cell.row, glyph, style)
}

// A badge shows the key that chooses a rider or a wing.
fn badge(edit frame: Frame, cell: Cell, choice: Choice, background: Color) {
  style = Style { color: ink, background, bold: true }
  frame.put(cell.column, cell.row, "{key_for(choice)}", style)
}

// Returns a straight line of cells, which stops just short of `to`.
fn line(from: Cell, to: Cell) -> List<Cell> {
  (across, down) = (to.column - from.column, to.row - from.row)
  steps = max(across.abs(), down.abs())
  List.filled_by(steps, step => Cell {
    column: from.column + (2 * across * step + steps).floor_div(2 * steps),
    row: from.row + (2 * down * step + steps).floor_div(2 * steps),
  })
}

// A gatepost that's on the line between two rows is drawn in the one outside the gate.
fn Ground.drawn_post(self, wing: Wing) -> Spot {
  post = @fences.gatepost(wing)
  if wing is :north { Spot { x: post.x, y: post.y - 1 } } else { post }
}

// A tip that's on the line between two rows is drawn in the one toward its gatepost, so that it
// doesn't cover the open ground beyond it.
fn Ground.tip_cell(self, wing: Wing) -> Cell {
  tip = @fences.tip(wing)
  @cell_of(Spot { x: tip.x, y: tip.y + (@drawn_post(wing).y - tip.y).sign() })
}

fn Ground.wing_cells(self, wing: Wing) -> List<Cell> {
  (tip, post) = (@fences.tip(wing), @fences.gatepost(wing))
  end = @cell_of(@drawn_post(wing))
  var cells = line(@tip_cell(wing), end)

  // Rounding can lay the line on water or brush. There it's drawn just where the wing is.
  for step in 0..cells.size {
    if @obstacle_at(cells[step]) is not none {
      cells[step] = @cell_of(tip.moved(tip.offset_to(post) * F64(step) / F64(cells.size)))
    }
  }

  // That can leave a hole, so each cell is joined to the next.
  cells.push(end)
  List.filled_by(cells.size - 1, step => line(cells[step], cells[step + 1])).join([])
}

fn Ground.is_wing_tip(self, cell: Cell) -> Bool { Wing.all.any(wing => @tip_cell(wing) == cell) }

// Water and brush are drawn with the grass, so that they hide nothing.
fn Ground.draw_grass(self, edit frame: Frame) {
  // The seed is fixed, so that the tufts stay where they are.
  var rng = random.new(0)
  for row in 0..@rows {
    for column in 0..@columns {
      cell = Cell { column, row }
      tuft = match rng.below(30) {
        0 => ","
        1 => "'"
        2 => "\""
        else => " "
      }

      // The ring's tint is lost on a terminal with few colors, so its edge is dotted too.
      if @is_on_edge_of_ring(cell) {
        @mark(edit frame, cell, ".", sunlight.color())
      } else if @obstacle_at(cell) is some(obstacle) {
        @mark(edit frame, cell, texture(obstacle).glyph, texture(obstacle).color)
      } else {
        @mark(edit frame, cell, tuft, @shade(cell).mix(sunlight, 0.22).color())
      }
    }
  }
}

// This leaves a wing's tip alone, where there's already its number or an animal.
fn Ground.draw_fence(self, edit frame: Frame) {
  north = @cell_of(@drawn_post(:north)).row
  south = @cell_of(@drawn_post(:south)).row
  for row in 0..@rows {
    cell = Cell { column: @fence_column(), row }
    if north < row < south or @is_wing_tip(cell) { continue }
    glyph = if row == north or row == south { "█" } else { "╫" }
    @mark(edit frame, cell, glyph, timber)
  }
}

fn Ground.draw_wing(self, edit frame: Frame, wing: Wing) {
  tip = @fences.tip(wing)
  rail =
    ["─", "\u{2572}", "│", "\u{2571}"][compass_point(tip.offset_to(@fences.gatepost(wing)), 8) % 4]
  for cell in @wing_cells(wing) { @mark(edit frame, cell, rail, timber) }
}

fn Ground.draw_beat(self, edit frame: Frame, drive: Drive, gaucho: Gaucho) {
  rider = drive.riders[Int(gaucho)]
  (post, end) = (@cell_of(rider.post), @cell_of(rider.beat_end()))
  for cell in line(post, end) { @mark(edit frame, cell, "·", poncho(gaucho)) }
  @mark(edit frame, end, "○", poncho(gaucho))
  @mark(edit frame, post, "●", poncho(gaucho))
}

fn Ground.draw_animal(self, edit frame: Frame, animal: Animal) {
  look = @look_of(animal)
  glyphs = (if animal.kind is :calf(_) { look.calf } else { look.grown }).char_list()
  glyph = glyphs[compass_point(animal.heading, glyphs.size)]
  @mark_animal(edit frame, animal.spot, "{glyph}", look.style())
}

fn Ground.look_of(self, animal: Animal) -> Look {
  match animal.mood() {
    :circling => :circling
    :uneasy => :uneasy
    :calm => if @is_unaware(animal) { :unaware } else { :calm }
  }
}

// Whether a chosen rider would move this animal, if only it could see him.
fn Ground.is_unaware(self, animal: Animal) -> Bool {
  near = @chosen_riders.filter(rider => rider.distance_to(animal.spot) < flight_zone)
  not near.is_empty() and not near.any(rider => animal.can_see(rider, @fences.paddock))
}

// Returns the nearest of `points` directions, counted clockwise from east.
fn compass_point(heading: Vector, points: Int) -> Int {
  turns = heading.y.atan2(heading.x) / tau
  (turns * F64(points)).round().to_int_clamped(-points, points).floor_mod(points)
}
