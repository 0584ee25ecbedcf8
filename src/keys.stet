// What each key does while no box is open.
import extra/term_ui as ui
import extra/tui { Key }
import ./app { App, Choice }

const choice_keys: [(Char, Choice); 6] = [
  ('1', :rider(:fierro)),
  ('2', :rider(:cruz)),
  ('3', :rider(:sombra)),
  ('0', :all_riders),
  ('4', :wing(:north)),
  ('5', :wing(:south)),
]

pub fn key_for(choice: Choice) -> Char {
  (key, _) =
    choice_keys.first_where(((_, chosen)) => chosen == choice) else panic("every choice has a key")
  key
}

// A key moves something two meters, which is one row of a small terminal.
table Step | arrow: Key | letter: Char | east: i8 | south: i8 {
  up       | :up        | 'w'          | 0        | -2
  left     | :left      | 'a'          | -2       | 0
  down     | :down      | 's'          | 0        | 2
  right    | :right     | 'd'          | 2        | 0
}

pub fn handle(edit app: App) {
  for (key, choice) in choice_keys {
    if ui.is_pressed(:char(key)) { app.choice = choice }
  }

  for step in Step.all {
    if ui.is_pressed(step.arrow) { app.move_choice(step.east, step.south) }
    if ui.is_pressed(:char(step.letter)) { app.stretch_beats(step.east, step.south) }
  }

  if ui.is_pressed(:char('x')) {
    if app.choice is :wing(wing) { app.reset_wing(wing) } else { app.clear_beats() }
  }

  if ui.is_pressed(:char(' ')) { app.is_paused = not app.is_paused }
  if ui.is_pressed(:char('f')) { app.is_fast = not app.is_fast }
  if ui.is_pressed(:char('p')) { app.dialog = :paddocks }
  if ui.is_pressed(:char('?')) { app.dialog = :help }
  if ui.is_pressed(:char('q')) { app.dialog = :leaving }
}
