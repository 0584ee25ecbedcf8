import ./animal { Animal }
import ./field { Spot, at }
import ./refusal { explain }

// Only this module's tests may write an App's drive. See `set_down` in herd.tests.
pub fn set_down(edit app: App, animal: Animal) { drive.set_down(edit app.drive, animal) }

table Way | east: i8 | south: i8 {
  up      | 0        | -2
  left    | -2       | 0
  down    | 0        | 2
  right   | 2        | 0
}

// A beat as the player thinks of it, in whole meters east and south.
data Plan { post: (Int, Int), shape: (Int, Int) = (0, 0) }

fn stopped_at_edge(from: (Int, Int), offset: (Int, Int)) -> (Int, Int) {
  ((from.0 + offset.0).clamp(0, 57), (from.1 + offset.1).clamp(1, 41))
}

fn Plan.end(self) -> (Int, Int) { stopped_at_edge(@post, @shape) }

const at_edge = "The beat is at the edge of the paddock."
const too_long = "A beat can't be any longer."

// Returns what the player should be told.
fn Plan.stretch(edit self, way: Way) -> Text {
  end = stopped_at_edge(@end(), (way.east, way.south))
  shape = (end.0 - @post.0, end.1 - @post.1)
  if end == @end() { return at_edge }
  if max(shape.0.abs(), shape.1.abs()) > 14 { return too_long }
  @shape = shape
  ""
}

fn spot_of(meters: (Int, Int)) -> Spot { at(F64(meters.0), F64(meters.1)) }

// These are enough presses to cross the paddock, and to make a beat too long.
type Moves = Int where 1 <= it <= 30
type Stretches = Int where 1 <= it <= 8

// To choose nobody is to choose all three.
type Order = choose(Gaucho?) | move(Way, Moves) | stretch(Way, Stretches) | clear

test "whatever the orders, each beat has the shape it was given, as far as there's room" (
  orders: [Order; 40],
) {
  var app = App.new(1)
  var plans = [Plan { post: (3, 7) }, Plan { post: (3, 21) }, Plan { post: (3, 35) }]
  app.choice = :all_riders
  for order in orders {
    chosen = app.chosen_riders().map(gaucho => Int(gaucho))
    match order {
      :choose(some(gaucho)) => app.choice = :rider(gaucho)
      :choose(none) => app.choice = :all_riders
      :move(way, times) => for _ in 0..times {
        app.move_choice(way.east, way.south)
        for i in chosen {
          plans[i].post = stopped_at_edge(plans[i].post, (way.east, way.south))
        }
      }
      :stretch(way, times) => for _ in 0..times {
        app.stretch_beats(way.east, way.south)
        var told = List<Text>()
        for i in chosen { told.push(plans[i].stretch(way)) }
        shown = if app.notice is some(notice) { explain(notice.refusal) } else { "" }
        expect shown == ([at_edge, too_long].first_where(notice => told.has(notice)) else "")
      }
      :clear => {
        app.clear_beats()
        for i in chosen { plans[i].shape = (0, 0) }
      }
    }

    for i, rider in app.drive.riders {
      expect (rider.post, rider.beat_end()) == (spot_of(plans[i].post), spot_of(plans[i].end()))
    }
  }
}
