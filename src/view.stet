// The whole screen, with the lines above and below the field, and the timers that move it on.
import colors { ColorSupport }
import extra/term_ui as ui
import extra/tui { Color, Style }
import ./app { App, Choice }
import ./dialogs { captioned, panel_style }
import ./drive { Drive }
import ./field { ticks_per_second }
import ./herd { head_count }
import ./keys
import ./picture
import ./refusal { explain }

const notice_time = 3s

// This runs again after every key or timer, so it changes the state only inside a handler.
pub fn show(edit app: App, palette: ColorSupport) {
  ui.column(height: :fill, style: panel_style, () => {
    scoreboard(app.drive)
    ui.canvas((edit frame) => picture.draw(edit frame, app.drive, app.chosen_riders(), palette))
    status_line(app)
    key_line(app.choice)
  })

  keys.handle(edit app)
  dialogs.show(edit app)
  if app.is_running() and ui.every("tick", 1s / ticks_per_second) { app.advance() }

  // Each refusal has a timer of its own, even if its notice is the same as the last.
  if app.notice is some(notice) and ui.after("refusal {notice.streak}", notice_time) {
    app.clear_notice()
  }
}

fn scoreboard(drive: Drive) {
  seconds = drive.ticks_left.ceil_div(ticks_per_second)
  captioned([
    ("{drive.herd.tally()}/{head_count}", "beyond the gate  "),
    ("{drive.calm()}%", "calm  "),
    ("{drive.score()}", "points  "),
    ("{seconds / 60}:{(seconds % 60).zero_pad(2)}", "until dusk  "),
    (drive.fences.paddock.title, ""),
  ])
}

fn status_line(app: App) {
  (name, color) = describe(app.choice)
  (news, news_color) = latest_news(app)
  pace = if app.is_paused { " PAUSED " } else if app.is_fast { " FAST " } else { "" }
  ui.row(gap: 1, () => {
    ui.label(" {name} ", style: Style { color, reverse: true, bold: true })
    ui.label(news, style: Style { color: news_color }, width: :fill)
    ui.label(pace, style: Style { reverse: true })
  })
}

fn describe(choice: Choice) -> (Text, Color) {
  match choice {
    :rider(gaucho) => (gaucho.title, picture.poncho(gaucho))
    :all_riders => ("All riders", picture.calm_color)
    :wing(:north) => ("North wing", picture.timber)
    :wing(:south) => ("South wing", picture.timber)
  }
}

// Returns whatever most needs the player's attention.
fn latest_news(app: App) -> (Text, Color) {
  cattle = app.drive.herd.cattle
  circling = cattle.count(animal => animal.mood() is :circling)
  uneasy = cattle.count(animal => animal.mood() is :uneasy)
  penned = cattle.count(animal => app.drive.fences.is_penned(animal.spot))
  searching = cattle.count(animal => animal.seeks_calf(app.drive.fences))
  walking = cattle.count(animal => animal.speed > 0.4)
  if app.notice is some(notice) { return (explain(notice.refusal), picture.calm_color) }
  if circling > 0 {
    return ("{circling} circling! Back off and let them settle.", picture.circling_color)
  }

  if uneasy > 0 {
    return ("{uneasy} uneasy. Give them more room.", picture.uneasy_color)
  }

  if penned > 0 {
    return ("{penned} penned behind a wing. Move its tip off the boundary.", picture.timber)
  }

  if searching > 0 {
    return (
      "{searching.with_noun("cow is", "cows are")} looking for a calf.",
      picture.searching_color,
    )
  }

  (
    if walking > head_count / 5 { "The herd is walking quietly." } else { "The herd is grazing." },
    panel_style.color,
  )
}

fn key_line(choice: Choice) {
  orders: List<(Text, Text)> = if choice is :wing(_) {
    [("0-5", "choose"), ("←↑↓→", "move the wing's tip"), ("x", "reset")]
  } else {
    [("0-5", "choose"), ("←↑↓→", "post"), ("wasd", "beat"), ("x", "stand")]
  }

  captioned(orders + [("space", "pause"), ("f", "fast"), ("?", "help"), ("q", "quit")])
}
