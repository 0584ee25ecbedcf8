fn drawn(drive: Drive, columns: Int, rows: Int) -> Frame {
  var frame = Frame.new((columns, rows))
  draw(edit frame, drive, [:cruz])
  frame
}

test "the fence has one gap, and the riders, wings and cattle are all in the picture" {
  text = drawn(Drive.new(1), 80, 21).text()
  fence =
    text.lines().map(line => if line.char_list().get(58) is some('╫' | '█') { "#" } else { " " })
  expect fence.join("") == "#########   #########"
  expect ["1", "2", "3", "4", "5"].all(key => text.count(key) == 1)
  expect text.char_list().count(glyph => "→↘↓↙←↖↑↗>v<^".char_list().has(glyph)) > 180
}

test "an animal is drawn the way it faces, and marked if the rider is in its blind spot" {
  ground = Ground { columns: 2, rows: 1, lateness: 0.0, chosen_riders: [field.at(5.0, 5.0)] }
  (degrees, glyph, color) = each(
    (0.0, "→", unaware_color),
    (90.0, "↓", calm_color),
    (180.0, "←", calm_color),
    (-45.0, "↗", calm_color),
  )
  var frame = Frame.new((2, 1))
  heading = field.direction(F64(degrees).to_radians())
  ground.draw_animal(edit frame, Animal { id: 0, spot: field.at(10.0, 5.0), heading })
  run = frame.runs()[0][0]
  expect run.text == glyph and run.style.color == color
}

test "a frame of any size can be drawn" {
  (columns, rows) = (each(0, 1, 2, 3, 79, 500), each(0, 1, 2, 20, 150))
  expect drawn(Drive.new(1), columns, rows).text().contains("3") == (columns >= 2 and rows >= 1)
}
