// The marks of cattle, water and brush, as the whole screen and the help show them on each kind of
// terminal.
import colors { ColorSupport }
import extra/tui { Style }
import ./field { Spot, at }
import ./paddock { Paddock }
import ./player { Player, right }
import ./terminals { Mark, as_shown, cells_of, hue }

// Returns the row and the column of a spot, on a screen of 80 by 24.
fn place_of(spot: Spot) -> (Int, Int) { (1 + spot.y / 2000, spot.x / 1000) }

// An animal's mark is the same whatever ground it stands on.
fn without_ground(mark: Mark) -> Mark {
  Mark { ..mark, style: Style { ..mark.style, background: :usual } }
}

fn Player.among_circling_cattle(palette: ColorSupport) -> Player {
  var player = Player.new()
  player.palette = palette
  _ = player.press("2{right.repeat(14)}")
  player.run_until(drive => drive.herd.cattle.count(animal => animal.mood() is :circling) >= 9)
  player
}

test "calm, uneasy, circling and blind cattle have four looks, and the help shows the same" {
  palette: ColorSupport = each(:no_color, :ansi16, :true_color)
  var player = Player.among_circling_cattle(palette)
  (cattle, cruz) = (player.app.drive.herd.cattle, player.app.drive.riders[1].spot)
  screen = cells_of(as_shown(player.frame(), palette))
  var looks = List.filled(4, List<Mark>())
  for animal in cattle {
    (row, column) = place_of(animal.spot)
    is_alone = cattle.count(other => place_of(other.spot) == (row, column)) == 1
    if not is_alone or screen[row][column].glyph is '!' | '2' { continue }

    is_blind = animal.spot.distance_to(cruz) < 11.0 and not animal.can_see(cruz, :home)
    kind = if animal.mood() is :calm and is_blind { 3 } else { Int(animal.mood()) }
    looks[kind].push_unique(without_ground(screen[row][column]))
  }

  _ = player.press("?")
  help = player.help_alone()
  in_help = cells_of(as_shown(help, palette)).flat_map(row => row.map(without_ground))
  for marks in looks {
    expect not marks.is_empty()
    for mark in marks {
      expect looks.count(others => others.has(mark)) == 1
      expect in_help.has(mark)
    }
  }
}

test "with 16 colors, no yellow animal stands on yellow ground" {
  var player = Player.among_circling_cattle(:ansi16)
  screen = cells_of(as_shown(player.frame(), :ansi16))
  expect player.app.drive.herd.cattle.any(animal => animal.mood() is :uneasy)
  for animal in player.app.drive.herd.cattle {
    (row, column) = place_of(animal.spot)
    style = screen[row][column].style
    expect hue(style.color) != hue(style.background)
  }
}

test "without color, water and brush show, with a post on them, and the help has the same marks" {
  (paddock, row, in_help) =
    each((Paddock.lagoon, "≈●≈≈", "≈≈ water"), (Paddock.thicket, "#●####", "## brush"))
  var player = Player.new(paddock)
  player.palette = :no_color
  _ = player.press(" 2{right.repeat(22)}")
  expect player.app.drive.riders[1].post == at(47.0, 21.0)
  field_row = as_shown(player.frame(), :no_color).text().lines()[11]
  expect field_row.char_list()[46..].starts_with(row.char_list())

  _ = player.press("?")
  help = as_shown(player.help_alone(), :no_color).text()
  expect help.contains(in_help) and help.contains("choose a paddock")
  expect help.contains("Enter ride") and not help.contains("…") and help.contains("╯")
}
