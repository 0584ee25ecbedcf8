// The help, and the box that asks about leaving. The boxes that need a finished day are tested in
// days.tests.
import ./drive { Drive }
import ./player { Player }

test "the game opens with its help, and the day waits for it" {
  var player = Player.at_start((80, 24))
  screen = player.wait(10)
  expect screen.contains("blind spot") and screen.contains("Enter ride") and screen.contains("5:00")
  expect not player.press("\r").contains("blind spot") and player.press("?").contains("blind spot")
}

test "Esc or ? closes the help, and q there asks about leaving in its place" {
  var player = Player.at_start((80, 24))
  help = player.press("")
  day = player.press("\x1b")
  expect help.contains("blind spot") and not day.contains("╯")
  expect player.press("?") == help and player.press("?") == day

  leaving = player.press("?q")
  expect leaving.contains("Leave the herd?") and not leaving.contains("blind spot")
  expect player.press("n") == day and player.app.is_running()
}

test "the help tells of x on a wing, and fits whole under the top line" {
  var player = Player.at_start((80, 24))
  screen = player.press("")
  expect screen.contains("the wing's tip. x puts a wing back") and not screen.contains("…")
  expect screen.starts_with(" 0/200 beyond the gate") and screen.contains("Ease 200 cattle")
  expect screen.contains("Enter ride") and screen.contains("╯")
}

test "the help's paragraph wraps as a whole, so a line ends only where the next word won't fit" {
  columns = each(40..=80)
  var player = Player.at_start((columns, 60))
  lines: List<Text> = player.help_alone().text().lines().map(line => line.replace("│", "").trim())
  first = lines.find_where(line => line.starts_with("Come BEHIND")) else panic("no paragraph")
  last = lines.find_where(line => line.ends_with("circle.")) else panic("no end to it")
  room = min(columns, 76) - 6
  for i in first..last {
    expect lines[i].size + 1 + lines[i + 1].cut(' ').0.size > room
  }
}

test "q asks before it quits" {
  var player = Player.new()
  expect player.press("q").contains("Leave the herd?")
  expect not player.press("\x1b").contains("Leave the herd?") and not player.session.has_quit()
  _ = player.press("qy")
  expect player.session.has_quit()
}

test "the day waits while q asks, and r starts the same herd over" {
  var player = Player.new()
  expect player.wait(10).contains("4:59")
  _ = player.press("q")
  expect player.wait(20).contains("4:59")
  expect player.press("r").contains("5:00") and player.app.drive.herd == Drive.new(1).herd
}
