// A careful player, who shows that the harder paddocks can be won by the keys alone.
import ./fan { Fan }
import ./fences { Wing }
import ./field { Spot, at }
import ./paddock { Paddock }
import ./player { Player, down, left, right, up }

// One part of a day's work, which begins once `from_tally` cattle are through.
data Stage { from_tally: Int, tips: [Spot; 2], fan: Fan }

// These follow README's hints.
const corner_plan: List<Stage> = [
  Stage {
    from_tally: 0,
    tips: [at(44.0, 8.0), at(50.0, 42.0)],
    fan: Fan { aim: at(53.0, 33.0), angles: [0.9, 0.1, -1.0], half_beat: 4.0, gap: 6.7 },
  },
  Stage {
    from_tally: 1,
    tips: [at(44.0, 12.0), at(50.0, 42.0)],
    fan: Fan { aim: at(62.0, 33.0), angles: [0.9, 0.1, -1.0], half_beat: 4.0, gap: 6.7 },
  },
]

const lagoon_plan: List<Stage> = [
  Stage {
    from_tally: 0,
    tips: [at(46.0, 0.0), at(44.0, 42.0)],
    fan: Fan { aim: at(58.0, 20.0), angles: [0.7, 0.0, -1.0], half_beat: 1.0, gap: 6.5 },
  },
  Stage {
    from_tally: 88,
    tips: [at(54.0, 6.0), at(46.0, 28.0)],
    fan: Fan { aim: at(62.0, 22.0), angles: [0.9, -0.4, -1.0], half_beat: 5.0, gap: 6.0 },
  },
]

const thicket_plan: List<Stage> = [
  Stage {
    from_tally: 0,
    tips: [at(48.0, 0.0), at(48.0, 16.0)],
    fan: Fan { aim: at(58.0, 3.0), angles: [1.0, -0.1, -1.1], half_beat: 0.0, gap: 6.6 },
  },
  Stage {
    from_tally: 1,
    tips: [at(48.0, 0.0), at(44.0, 14.0)],
    fan: Fan { aim: at(67.0, 0.0), angles: [0.8, 0.5, -0.3], half_beat: 6.0, gap: 5.7 },
  },
  Stage {
    from_tally: 162,
    tips: [at(50.0, 0.0), at(58.0, 12.0)],
    fan: Fan { aim: at(69.0, 4.0), angles: [0.7, -0.2, -0.7], half_beat: 3.0, gap: 5.8 },
  },
]

// Returns the presses that carry something nearest to a spot. `keys` are up, down, left and right.
fn presses(from: Spot, to: Spot, keys: [Str; 4] = [up, down, left, right]) -> Text {
  (east, south) = ((to.x - from.x + 1000).floor_div(2000), (to.y - from.y + 1000).floor_div(2000))
  keys[if south < 0 { 0 } else { 1 }].repeat(south.abs())
    + keys[if east < 0 { 2 } else { 3 }].repeat(east.abs())
}

fn Player.work(edit self, stage: Stage) {
  for i, wing in Wing.all {
    _ = @press("{i + 4}{presses(@app.drive.fences.tip(wing), stage.tips[i])}")
  }

  cattle = @app.drive.herd.cattle
  for i, (post, end) in stage.fan.eased_for(cattle).beats(cattle) {
    _ = @press("{i + 1}{presses(@app.drive.riders[i].post, post)}")
    _ = @press(presses(@app.drive.riders[i].beat_end(), end, ["w", "s", "a", "d"]))
  }
}

test "outside Home, careful work by the keys brings them all through for 1,800 points" {
  set_time_limit(120s)
  (paddock, plan) = each(
    (Paddock.corner, corner_plan),
    (Paddock.lagoon, lagoon_plan),
    (Paddock.thicket, thicket_plan),
  )
  var player = Player.new(paddock)
  while player.app.is_running() {
    tally = player.app.drive.herd.tally()
    player.work(plan.last_where(stage => stage.from_tally <= tally) else panic("no first stage"))
    player.run_for(3s)
  }

  expect player.app.drive.ending() == :all_through and player.app.drive.score() >= 1800
}
