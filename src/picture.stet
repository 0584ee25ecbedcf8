// Draws the field from above, stretched to fill a frame.
import colors { ColorSupport }
import math { tau }
import random
import extra/tui { Color, Frame, Style }
import ./animal { Animal }
import ./app { Choice }
import ./drive { Drive, Gaucho, day_ticks }
import ./fences { Wing }
import ./field { Spot, Vector }
import ./instinct { flight_zone }
import ./keys { key_for }
import ./layout { Cell, Layout, line }
import ./lighting { Lighting, Patch, ring_color, texture }

pub const timber: Color = :rgb(214, 164, 104)
const ink: Color = :rgb(20, 16, 12)
pub const calm_color: Color = :rgb(245, 238, 222)
pub const uneasy_color: Color = :rgb(255, 205, 40)
pub const circling_color: Color = :rgb(255, 95, 75)
const unaware_color: Color = :rgb(120, 170, 255)
pub const searching_color: Color = :rgb(255, 140, 230)

// How an animal is drawn. Each look has glyphs of its own, since a terminal may have no colors or
// styles. They go clockwise from east.
pub table Look | grown: Str | calf: Str | color: Color   | meaning: Str {
  calm         | "→↘↓↙←↖↑↗" | ">v<^"    | calm_color     | "calm"
  unaware      | "⇨⬂⇩⬃⇦⬁⇧⬀" | "▷▽◁△"    | unaware_color  | "can't see your rider"
  uneasy       | "⇒⇘⇓⇙⇐⇖⇑⇗" | "⊃∪⊂∩"    | uneasy_color   | "uneasy"
  circling     | "➡⬊⬇⬋⬅⬉⬆⬈" | "►▼◄▲"    | circling_color | "circling"
}

// In a small font a double arrow is much like a hollow one, so the uneasy are underlined too.
pub fn Look.style(self) -> Style { Style { color: @color, underline: self is :uneasy } }

pub table poncho(gaucho: Gaucho) -> Color {
  :fierro => :rgb(255, 150, 70)
  :cruz   => :rgb(110, 225, 235)
  :sombra => :rgb(170, 240, 110)
}

// The picture shows the flight zones of the `chosen` riders, and which cattle can't see them.
pub fn draw(edit frame: Frame, drive: Drive, chosen: [Gaucho], palette: ColorSupport) {
  if frame.columns < 2 or frame.rows < 1 { return }

  painter = Painter {
    layout: Layout { columns: frame.columns, rows: frame.rows, fences: drive.fences },
    lighting: Lighting { palette, lateness: 1.0 - F64(drive.ticks_left) / F64(day_ticks) },
    chosen_riders: chosen.map(gaucho => drive.riders[Int(gaucho)].spot),
  }

  painter.draw_grass(edit frame)
  for gaucho in Gaucho.all { painter.draw_beat(edit frame, drive, gaucho) }
  for wing in Wing.all { painter.draw_wing(edit frame, wing) }
  for wing in Wing.all {
    badge(edit frame, painter.layout.tip_cell(wing), :wing(wing), timber)
  }

  for animal in drive.herd.cattle { painter.draw_animal(edit frame, animal) }
  for cow in drive.herd.cattle {
    if cow.seeks_calf(drive.fences) {
      painter.mark_animal(edit frame, cow.spot, "!", Style { color: searching_color })
    }
  }

  painter.draw_fence(edit frame)
  for gaucho in Gaucho.all {
    cell = painter.layout.cell_of(drive.riders[Int(gaucho)].spot)
    badge(edit frame, cell, :rider(gaucho), poncho(gaucho))
  }
}

// What every part of one picture is drawn by. Each of the chosen riders has a ring around him.
type Painter { layout: Layout, lighting: Lighting, chosen_riders: List<Spot> }

fn Painter.is_in_ring(self, cell: Cell) -> Bool {
  middle = @layout.middle_of(cell)
  @chosen_riders.any(rider => rider.distance_to(middle) < flight_zone)
}

fn Painter.is_on_edge_of_ring(self, cell: Cell) -> Bool {
  @is_in_ring(cell) and [(-1, 0), (1, 0), (0, -1), (0, 1)].any(((across, down)) => {
    next = Cell { column: cell.column + across, row: cell.row + down }
    @layout.has(next) and not @is_in_ring(next)
  })
}

fn Painter.patch(self, cell: Cell) -> Patch {
  Patch {
    is_pasture: @layout.is_pasture(cell),
    is_in_ring: @is_in_ring(cell),
    obstacle: @layout.obstacle_at(cell),
  }
}

fn Painter.mark(self, edit frame: Frame, cell: Cell, glyph: Str, color: Color) {
  background = @lighting.ground_color(@patch(cell))
  frame.put(cell.column, cell.row, glyph, Style { color, background })
}

// An animal that shares a cell with a wing is drawn in reverse, so that neither is lost from view.
// One that shares a cell with water or brush is drawn on the grass that it's really on.
fn Painter.mark_animal(self, edit frame: Frame, spot: Spot, glyph: Str, coat: Style) {
  cell = @layout.cell_of(spot)
  is_by_wing = @layout.is_wing_tip(cell) or Wing.all.any(wing => @layout.wing_cells(wing).has(cell))
  style = Style { ..coat, background: @lighting.grass_color(@patch(cell)), reverse: is_by_wing }
  frame.put(cell.column, cell.row, glyph, style)
}

// A badge shows the key that chooses a rider or a wing.
fn badge(edit frame: Frame, cell: Cell, choice: Choice, background: Color) {
  style = Style { color: ink, background, bold: true }
  frame.put(cell.column, cell.row, "{key_for(choice)}", style)
}

// Water and brush are drawn with the grass, so that they hide nothing.
fn Painter.draw_grass(self, edit frame: Frame) {
  // The seed is fixed, so that the tufts stay where they are.
  var rng = random.new(0)
  for row in 0..@layout.rows {
    for column in 0..@layout.columns {
      cell = Cell { column, row }
      patch = @patch(cell)
      tuft = match rng.below(30) {
        0 => ","
        1 => "'"
        2 => "\""
        else => " "
      }

      // The ring's tint is lost on a terminal with few colors, so its edge is dotted too.
      (glyph, color) = if @is_on_edge_of_ring(cell) {
        (".", ring_color)
      } else if patch.obstacle is some(obstacle) {
        (texture(obstacle).glyph, texture(obstacle).color)
      } else {
        (tuft, @lighting.tuft_color(patch))
      }

      frame.put(column, row, glyph, Style { color, background: @lighting.ground_color(patch) })
    }
  }
}

// This leaves a wing's tip alone, where there's already its number or an animal.
fn Painter.draw_fence(self, edit frame: Frame) {
  north = @layout.post_cell(:north).row
  south = @layout.post_cell(:south).row
  for row in 0..@layout.rows {
    cell = Cell { column: @layout.fence_column(), row }
    if north < row < south or @layout.is_wing_tip(cell) { continue }
    glyph = if row == north or row == south { "█" } else { "╫" }
    @mark(edit frame, cell, glyph, timber)
  }
}

fn Painter.draw_wing(self, edit frame: Frame, wing: Wing) {
  along = @layout.fences.tip(wing).offset_to(@layout.fences.gatepost(wing))
  rail = ["─", "\u{2572}", "│", "\u{2571}"][compass_point(along, 8) % 4]
  for cell in @layout.wing_cells(wing) { @mark(edit frame, cell, rail, timber) }
}

fn Painter.draw_beat(self, edit frame: Frame, drive: Drive, gaucho: Gaucho) {
  rider = drive.riders[Int(gaucho)]
  (post, end) = (@layout.cell_of(rider.post), @layout.cell_of(rider.beat_end()))
  for cell in line(post, end) { @mark(edit frame, cell, "·", poncho(gaucho)) }
  @mark(edit frame, end, "○", poncho(gaucho))
  @mark(edit frame, post, "●", poncho(gaucho))
}

fn Painter.draw_animal(self, edit frame: Frame, animal: Animal) {
  look = @look_of(animal)
  glyphs = (if animal.kind is :calf(_) { look.calf } else { look.grown }).char_list()
  glyph = glyphs[compass_point(animal.heading, glyphs.size)]
  @mark_animal(edit frame, animal.spot, "{glyph}", look.style())
}

fn Painter.look_of(self, animal: Animal) -> Look {
  match animal.mood() {
    :circling => :circling
    :uneasy => :uneasy
    :calm => if @is_unaware(animal) { :unaware } else { :calm }
  }
}

// Whether a chosen rider would move this animal, if only it could see him.
fn Painter.is_unaware(self, animal: Animal) -> Bool {
  near = @chosen_riders.filter(rider => rider.distance_to(animal.spot) < flight_zone)
  not near.is_empty() and not near.any(rider => animal.can_see(rider, @layout.fences.paddock))
}

// Returns the nearest of `points` directions, counted clockwise from east.
fn compass_point(heading: Vector, points: Int) -> Int {
  turns = heading.y.atan2(heading.x) / tau
  (turns * F64(points)).round().to_int_clamped(-points, points).floor_mod(points)
}
