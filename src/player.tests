// A player for tests, who presses keys and reads the screen. A Session runs the view with no
// terminal.
import colors { ColorSupport }
import extra/term_ui as ui
import extra/tui
import ./app { App }
import ./dialogs
import ./drive { Drive, Gaucho }
import ./fences { Wing }
import ./field { Spot }
import ./paddock { Paddock }
import ./view

pub const up = "\x1b[A"
pub const down = "\x1b[B"
pub const right = "\x1b[C"
pub const left = "\x1b[D"

pub data Player { app: App, session: ui.Session, palette: ColorSupport = :true_color }

// The opening help has been closed.
pub fn Player.new(paddock: Paddock = :home, herd: u32 = 1) -> Player {
  var player = Player.at_start((80, 24), paddock, herd)
  _ = player.press("\r")
  player
}

pub fn Player.at_start(size: (Int, Int), paddock: Paddock = :home, herd: u32 = 1) -> Player {
  Player { app: App.new(herd, paddock), session: ui.Session.new(size) }
}

// Returns the text on the screen after these keys.
pub fn Player.press(edit self, keys: Str) -> Text {
  @session.send_keys(keys)
  @frame().text()
}

// Returns the status line after these keys.
pub fn Player.status(edit self, keys: Str = "") -> Text { @press(keys).lines()[22].trim() }

// Returns a rider's post and the end of his beat, after these keys.
pub fn Player.beat_after(edit self, gaucho: Gaucho, keys: Str) -> (Spot, Spot) {
  _ = @press(keys)
  rider = @app.drive.riders[Int(gaucho)]
  (rider.post, rider.beat_end())
}

// Returns a wing's tip after these keys.
pub fn Player.tip_after(edit self, wing: Wing, keys: Str) -> Spot {
  _ = @press(keys)
  @app.drive.fences.tip(wing)
}

pub fn Player.frame(edit self) -> tui.Frame {
  @session.render((edit provider) => with ui.View = edit provider {
    view.show(edit @app, @palette)
  })
}

// With no field behind it, every mark is the help's own.
pub fn Player.help_alone(edit self) -> tui.Frame {
  @session.render((edit provider) => with ui.View = edit provider { dialogs.show(edit @app) })
}

pub fn Player.is_starting(self, herd: Int, paddock: Paddock) -> Bool {
  (now, fresh) = (@app.drive, Drive.new(herd, paddock))
  (now.herd, now.fences, now.riders, now.ticks_left)
    == (fresh.herd, fresh.fences, fresh.riders, 3000)
}

// Opens the wings and posts the riders as README.md says, and leaves all three chosen.
pub fn Player.open(edit self) {
  _ = @press("4{up.repeat(6)}{left.repeat(4)}5{down.repeat(6)}{left.repeat(4)}")
  @post_arc()
}

pub fn Player.post_arc(edit self) {
  _ = @press("1{right.repeat(5)}{down.repeat(2)}wwwwddd3{right.repeat(5)}{up.repeat(2)}ssssddd")
  _ = @press("2{right.repeat(4)}{up.repeat(3)}ssssss0")
}

// Lets the player's watch run for this many tenths of a second, and returns the text on the screen.
pub fn Player.wait(edit self, tenths: Int) -> Text {
  var screen = @press("")
  for _ in 0..tenths {
    @session.advance(100ms)
    screen = @press("")
  }

  screen
}

// Runs the day on until `is_done`, or until the day ends. This is much quicker than `wait`, since
// it draws nothing and the player's watch stands still.
pub fn Player.run_until(edit self, is_done: fn(Drive) -> Bool) {
  while @app.is_running() and not is_done(@app.drive) { @app.advance() }
}

pub fn Player.run_for(edit self, time: Duration) {
  end = @app.drive.ticks_left - time.ms() / 100
  @run_until(drive => drive.ticks_left <= end)
}

pub fn Player.run_to_end(edit self) { @run_until(_ => false) }

// Runs the day on, and then moves the chosen riders one step east.
pub fn Player.nudge(edit self, after: Duration = 12s) {
  @run_for(after)
  _ = @press(right)
}
