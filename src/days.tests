// Whole days that are played by the keys, with their results, their best scores and the next day.
import ./drive { Drive }
import ./paddock { Paddock }
import ./player { Player }

fn check_results(screen: Str, ending: Str, verdict: Str, tally: Int, calm: Int, points: Int) {
  expect screen.contains("Herd 1: {ending}") and screen.contains(verdict)
  expect screen.contains("│   {tally} of 200 beyond the gate")
  expect screen.contains("│   {calm}% calm") and screen.contains("│   {points} points.")
}

// Returns what the list of paddocks says of this one.
fn entry(screen: Str, start: Str) -> Text {
  screen.lines().first_where(line => line.contains("│  {start}"))
    else panic("no {start} in {screen}")
}

test "the results of an idle day stay open, and q there quits without asking" {
  set_time_limit(120s)
  var player = Player.new()
  player.run_to_end()
  results = player.press("")
  check_results(results, "Dusk", "Quietly done, but the light didn't wait.", 0, 100, 0)
  for key in ["\x1b", "\r", "?"] { expect player.press(key) == results }
  expect not player.session.has_quit()
  _ = player.press("q")
  expect player.session.has_quit()
}

test "the opening and a nudge every 12 seconds bring herd 1 through Home for 2,034 points" {
  set_time_limit(120s)
  var player = Player.new()
  player.open()
  for _ in 0..11 { player.nudge() }
  expect player.press("").contains("2:48 until dusk")
  expect player.status().contains("The herd is walking quietly.")

  while player.app.is_running() { player.nudge() }
  results = player.press("")
  expect results.contains("0:53 until dusk")
  check_results(results, "All through", "The cattle think it was their own idea.", 200, 100, 2034)
}

test "the same keys and pace stampede herd 1 in Lagoon, for 265 points" {
  set_time_limit(120s)
  var player = Player.new(:lagoon)
  player.open()
  while player.app.is_running() { player.nudge() }
  results = player.press("")
  check_results(results, "Dusk", "All dust and bellowing. Slow is fast, gaucho.", 85, 14, 265)
}

test "the opening and blind nudges, which do well in Home, score under 1,000 anywhere else" {
  set_time_limit(120s)
  paddock = each(Paddock.all)
  var player = Player.new(paddock)
  player.open()
  while player.app.is_running() { player.nudge() }
  expect player.app.drive.ending() is not none
  points = player.app.drive.score()
  if paddock is :home { expect points > 1800 } else { expect points < 1000 }
}

test "a day played by the keys ends with its results, and can be played again" {
  set_time_limit(120s)
  var player = Player.new()
  player.open()
  while player.app.is_running() {
    player.nudge(after: 10s)
    beyond = player.app.drive.herd.cattle.count(animal => animal.spot.x >= 58_000)
    (calm, score) = (player.app.drive.calm(), player.app.drive.score())
    top_line = " {beyond}/200 beyond the gate   {calm}% calm   {score} points"
    expect player.press("").starts_with(top_line)
  }

  points = player.app.drive.score()
  expect player.app.drive.herd.tally() > 150
  expect player.press("").contains("{points} points. Your best so far in Home is {points}")
  expect player.press("").contains("Herd 1: ") and not player.press("").contains("…")
  expect player.press("r").contains("5:00") and player.app.best_score(:home) == points
  expect player.app.drive.herd == Drive.new(1).herd

  // An idle day doesn't lower the best score, and nor does a new herd.
  player.run_to_end()
  results = player.press("")
  expect results.contains("Herd 1: Dusk") and results.contains(" 0 of 200 beyond the gate")
  expect results.contains(" 0 points. Your best so far in Home is {points}")
  Random.below.answer_next(7)
  expect player.press("n").contains("5:00") and player.app.best_score(:home) == points
  expect player.app.drive.herd == Drive.new(7).herd
}

test "p starts the same herd in another paddock, and each has its own best" {
  set_time_limit(120s)
  var player = Player.new()
  player.open()
  while player.app.is_running() { player.nudge() }
  points = player.app.drive.score()
  results = player.press("")
  expect points > 0 and results.contains("p paddocks")
  expect entry(player.press("p"), "1 Home").contains("best {points}")
  expect player.press("\x1b") == results

  expect player.press("p3").lines()[0].contains("5:00 until dusk   Lagoon")
  expect player.is_starting(1, :lagoon)
  player.open()
  while player.app.is_running() and player.app.drive.herd.tally() == 0 { player.nudge() }
  riding = player.press("")
  expect player.app.drive.score() > 0 and player.app.is_running()

  list = player.press("p")
  expect player.wait(20) == list and not list.contains("…")
  expect entry(list, "1 Home").contains("best {points}")
  expect ["2 Corner", "3 Lagoon", "4 Thicket"].all(
    name => entry(list, name).contains("no best yet")
  )
  expect player.press("\x1b") == riding and player.wait(10) != riding

  _ = player.press("qr")
  expect player.is_starting(1, :lagoon) and player.app.best_score(:lagoon) is none
}

test "the results give the paddock's own best, and the next day is there too" {
  set_time_limit(120s)
  var player = Player.new()
  _ = player.press("p4")
  player.run_to_end()
  expect player.press("").contains(" 0 points. Your best so far in Thicket is 0")
  expect not player.press("").contains("…")

  Random.below.answer_next(7)
  _ = player.press("n")
  expect player.is_starting(7, :thicket)
  list = player.press("p")
  expect entry(list, "4 Thicket").contains("best 0") and entry(list, "1 Home").contains("no best")
  _ = player.press("2")
  expect player.is_starting(7, :corner) and player.app.choice == :rider(:cruz)
}
