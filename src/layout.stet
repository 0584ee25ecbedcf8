// Which cells of a frame the field's places, wings, water and brush fall in.
import ./fences { Fences, Wing }
import ./field { Spot, fence_x }
import ./paddock { Obstacle }

pub data Cell { column: Int, row: Int }

// The field is stretched to fill the frame.
pub data Layout { columns: Size, rows: Size, fences: Fences } where columns >= 2 and rows >= 1

pub fn Layout.fence_column(self) -> Int { fence_x * @columns / field.width }

// Each side of the fence is scaled by itself, so that rounding can't draw an animal on the wrong
// one.
pub fn Layout.cell_of(self, spot: Spot) -> Cell {
  claim (result.column >= @fence_column()) == spot.is_beyond_gate()
  claim 0 <= result.column < @columns and 0 <= result.row < @rows

  fence = @fence_column()
  column = if spot.is_beyond_gate() {
    fence + (spot.x - fence_x) * (@columns - fence) / (field.width - fence_x)
  } else {
    spot.x * fence / fence_x
  }

  Cell { column, row: spot.y * @rows / field.height }
}

pub fn Layout.middle_of(self, cell: Cell) -> Spot {
  Spot {
    x: (2 * cell.column + 1) * field.width / (2 * @columns),
    y: (2 * cell.row + 1) * field.height / (2 * @rows),
  }
}

pub fn Layout.has(self, cell: Cell) -> Bool {
  0 <= cell.column < @columns and 0 <= cell.row < @rows
}

pub fn Layout.is_pasture(self, cell: Cell) -> Bool { cell.column >= @fence_column() }

// The east and south edges have no width, so they don't get cells of their own.
pub fn Layout.obstacle_at(self, cell: Cell) -> Obstacle? {
  obstacle = try @fences.paddock.obstacle
  first = @cell_of(Spot { x: obstacle.area.west, y: obstacle.area.north })
  last = @cell_of(Spot { x: obstacle.area.east - 1, y: obstacle.area.south - 1 })
  is_inside = first.column <= cell.column <= last.column and first.row <= cell.row <= last.row
  if is_inside { obstacle } else { none }
}

// A gatepost that's on the line between two rows is drawn in the one outside the gate.
fn Layout.drawn_post(self, wing: Wing) -> Spot {
  post = @fences.gatepost(wing)
  if wing is :north { Spot { x: post.x, y: post.y - 1 } } else { post }
}

pub fn Layout.post_cell(self, wing: Wing) -> Cell { @cell_of(@drawn_post(wing)) }

// A tip that's on the line between two rows is drawn in the one toward its gatepost, so that it
// doesn't cover the open ground beyond it.
pub fn Layout.tip_cell(self, wing: Wing) -> Cell {
  tip = @fences.tip(wing)
  @cell_of(Spot { x: tip.x, y: tip.y + (@drawn_post(wing).y - tip.y).sign() })
}

pub fn Layout.wing_cells(self, wing: Wing) -> List<Cell> {
  (tip, post) = (@fences.tip(wing), @fences.gatepost(wing))
  end = @post_cell(wing)
  var cells = line(@tip_cell(wing), end)

  // Rounding can lay the line on water or brush. There it's drawn just where the wing is.
  for step in 0..cells.size {
    if @obstacle_at(cells[step]) is not none {
      cells[step] = @cell_of(tip.moved(tip.offset_to(post) * F64(step) / F64(cells.size)))
    }
  }

  // That can leave a hole, so each cell is joined to the next.
  cells.push(end)
  List.filled_by(cells.size - 1, step => line(cells[step], cells[step + 1])).join([])
}

pub fn Layout.is_wing_tip(self, cell: Cell) -> Bool {
  Wing.all.any(wing => @tip_cell(wing) == cell)
}

// Returns a straight line of cells, which stops just short of `to`.
pub fn line(from: Cell, to: Cell) -> List<Cell> {
  (across, down) = (to.column - from.column, to.row - from.row)
  steps = max(across.abs(), down.abs())
  List.filled_by(steps, step => Cell {
    column: from.column + (2 * across * step + steps).floor_div(2 * steps),
    row: from.row + (2 * down * step + steps).floor_div(2 * steps),
  })
}
