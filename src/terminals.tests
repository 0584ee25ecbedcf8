// Helpers for tests of what a terminal really shows.
import colors { ColorSupport }
import extra/tui { Color, Frame, Style }

// Returns the frame as a terminal with these colors shows it.
pub fn as_shown(frame: Frame, palette: ColorSupport) -> Frame {
  var terminal = tui.Pane.new(frame.columns, frame.rows, 0)
  _ = terminal.push(frame.runs().map(row => tui.format_runs(row, palette)).join("\r\n"))
  terminal.frame(0)
}

pub data Mark { glyph: Char, style: Style }

// Returns what's in each cell, by row and then by column.
pub fn cells_of(frame: Frame) -> List<List<Mark>> {
  frame.runs().map(runs => {
    var row = runs.flat_map(run => run.text.chars.map(glyph => Mark { glyph, style: run.style }))

    // A row's runs leave off the blanks at its end.
    row.grow_to(frame.columns, Mark { glyph: ' ', style: Style {} })
    row
  })
}

const hues: [Color; 8] = [:black, :red, :green, :yellow, :blue, :magenta, :cyan, :white]

// Returns the hue of one of the 16 colors, whether it's bright or dark.
pub fn hue(color: Color) -> Color {
  if color is :numbered(n) { hues[n % 8] } else { color }
}

// Of the 256 colors, these numbers are a cube with six levels each of red, green and blue.
pub fn is_green(color: Color) -> Bool {
  :numbered(n) = color else return false
  if n is not 16..=231 { return false }
  (red, green, blue) = ((n - 16) / 36, (n - 16) / 6 % 6, (n - 16) % 6)
  green > max(red, blue)
}
