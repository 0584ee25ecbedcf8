// The boxes that open over the field. The day stands still while one is open.
import extra/term_ui as ui
import extra/tui { Run, Style }
import ./app { App, random_herd }
import ./drive { Ending }
import ./herd { head_count }
import ./lighting
import ./paddock { Obstacle, Paddock }
import ./picture
import ./score { Percent }

// The colors of all that isn't the field. They're dark, so that the field's colors show up on them.
pub const panel_style = Style { color: :rgb(200, 190, 170), background: :rgb(28, 24, 20) }
const key_style = Style { color: picture.calm_color, bold: true }

const advice = """
  Come BEHIND an animal's shoulder and it walks on. Come AHEAD of it and it turns back. Right on its
  tail you're in its blind spot, so ride a beat across the back of the herd. The rest follow those
  they can see. Work with the edge of the pale ring. Press too hard and they circle.
  """

pub fn show(edit app: App) {
  if app.drive.ending() is some(ending) and app.dialog != :paddocks {
    return results(edit app, ending)
  }

  match app.dialog {
    some(:help) => help(edit app)
    some(:leaving) => confirm_leaving(edit app)
    some(:paddocks) => choose_paddock(edit app)
    none => {}
  }
}

fn help(edit app: App) {
  box("One Gate on the Pampas", 76, () => {
    ui.text("Ease {head_count} cattle through the gate before dusk. Calm work scores best.")
    ui.text(advice.replace("\n", " "))
    ui.separator()
    for look in picture.Look.all {
      ui.row(gap: 3, () => {
        symbol(spaced(look.grown), look.style(), look.meaning.pad_end(20))
        symbol(spaced(look.calf), look.style(), "calf")
      })
    }

    ui.row(gap: 3, () => {
      symbol("!", Style { color: picture.searching_color }, "cow seeking her calf")
      symbol("→", Style { color: picture.calm_color, reverse: true }, "by a wing")
      symbol("●··○", Style { color: picture.poncho(:cruz) }, "post and beat")
    })

    ui.row(gap: 3, () => {
      ground(:water, "water: cattle go around")
      ground(:brush, "brush: the same, and it hides you")
    })

    ui.separator()
    symbol("1 2 3 ", key_style, "choose a rider, or 0 for all three")
    symbol("4 5   ", key_style, "choose a fence wing. Open them wide to make a funnel")
    symbol("←↑↓→  ", key_style, "move the rider's post, or the wing's tip. x puts a wing back")
    symbol("wasd  ", key_style, "stretch a beat out from the post. x clears it")
    symbol("space ", key_style, "pause, to give orders at leisure. f runs the day faster")
    symbol("p     ", key_style, "while riding, choose a paddock and see your best scores")
    captioned([("Enter", "ride")])
    if ui.is_pressed(:enter) or ui.is_pressed(:escape) or ui.is_pressed(:char('?')) {
      app.dialog = none
    }

    if ui.is_pressed(:char('q')) { app.dialog = :leaving }
  })
}

// q is beside the keys for a beat, so it asks first.
fn confirm_leaving(edit app: App) {
  box("Leave the herd?", 44, () => {
    captioned([("y", "quit "), ("r", "start over "), ("Esc", "ride on")])
    if ui.is_pressed(:char('y')) { ui.quit() }
    if ui.is_pressed(:char('r')) { app.start_over(app.herd_number) }
    if ui.is_pressed(:escape) or ui.is_pressed(:char('n')) { app.dialog = none }
  })
}

fn choose_paddock(edit app: App) {
  box("Paddocks", 70, () => {
    for paddock in Paddock.all {
      symbol(
        "{Int(paddock) + 1} {paddock.title.pad_end(8)}",
        key_style,
        "{describe(paddock).pad_end(39)} {best_in(app, paddock)}",
      )
    }

    ui.separator()
    captioned([("1-4", "start a fresh day with this herd "), ("Esc", "go back")])
    for i, key in ['1', '2', '3', '4'] {
      if ui.is_pressed(:char(key)) { app.start_day(app.herd_number, Paddock.all[i]) }
    }

    if ui.is_pressed(:escape) { app.dialog = none }
  })
}

table describe(paddock: Paddock) -> Str {
  :home    => "open ground, and a gate straight ahead"
  :corner  => "the gate is far down the fence"
  :lagoon  => "water lies before the gate"
  :thicket => "brush hides riders and calves"
}

fn best_in(app: App, paddock: Paddock) -> Text {
  if app.best_score(paddock) is some(best) { "best {best}" } else { "no best yet" }
}

fn results(edit app: App, ending: Ending) {
  title = match ending {
    :all_through => "All through"
    :dusk => "Dusk"
  }

  best = app.best_score(app.paddock()) else panic("a finished day counts")
  box("Herd {app.herd_number}: {title}", 58, () => {
    ui.text(verdict(ending, app.drive.calm()))
    ui.separator()
    captioned([("{app.drive.herd.tally()}", "of {head_count} beyond the gate")])
    captioned([("{app.drive.calm()}%", "calm")])
    captioned([
      ("{app.drive.score()}", "points. Your best so far in {app.paddock().title} is {best}"),
    ])
    ui.separator()
    captioned([("r", "same herd again "), ("n", "new herd "), ("p", "paddocks "), ("q", "quit")])
    if ui.is_pressed(:char('r')) { app.start_over(app.herd_number) }
    if ui.is_pressed(:char('n')) { app.start_over(random_herd()) }
    if ui.is_pressed(:char('p')) { app.dialog = :paddocks }
    if ui.is_pressed(:char('q')) { ui.quit() }
  })
}

table verdict(ending: Ending, calm: Percent) -> Str {
  :all_through | 90..=100 => "The cattle think it was their own idea."
  :all_through | 60..=89  => "A fair day's work. Put the kettle on for mate."
  :all_through | _        => "They're through, but they ran off a week's grass."
  :dusk        | 60..=100 => "Quietly done, but the light didn't wait."
  :dusk        | _        => "All dust and bellowing. Slow is fast, gaucho."
}

fn box(title: Str, columns: Size, children: fn()) {
  ui.dialog(
    title,
    title,
    width: :fixed(columns),
    () => ui.column(padding: (1, 0), style: panel_style, children),
  )
}

fn symbol(glyph: Str, style: Style, meaning: Str) {
  ui.styled_text([Run { text: glyph, style }, Run { text: " {meaning}" }])
}

fn ground(obstacle: Obstacle, meaning: Str) {
  texture = lighting.texture(obstacle)
  symbol(texture.glyph.repeat(2), Style { color: texture.color }, meaning)
}

fn spaced(glyphs: Str) -> Text { glyphs.char_list().map(glyph => "{glyph}").join(" ") }

// Draws a row of numbers or keys, each with its caption.
pub fn captioned(items: [(Text, Text)]) {
  var runs = List<Run>()
  for (item, caption) in items {
    runs.push(Run { text: " {item} ", style: key_style })
    runs.push(Run { text: caption })
  }

  ui.styled_text(runs, wraps: false)
}
