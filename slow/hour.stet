// What slow/hour.sh runs: a whole hour of the worst scribbling, and a visit to its old rock.
import vectors { Vec2, vec2 }
import /site/src/bed { layers_per_bed }
import /site/src/present { Stroke }
import /site/src/recall { Recalled }
import /site/src/rerun { Rerun }
import /site/src/world { World }

pub type Hour { world: World, recalled: Recalled, rerun: Rerun? = none }

export fn Hour.new() -> Hour { Hour { world: World(7), recalled: Recalled() } }

// The hand sweeps the whole floor, and is reported this many times in a tick.
export fn Hour.rain_until(edit self, layer: Int, reports: Int) -> Int {
  while @world.rock.deepest() < layer {
    now = F64(@world.ticks())
    for k in 0..reports {
      (from, to) = (now + F64(k) / F64(reports), now + F64(k + 1) / F64(reports))
      @world.touch(Stroke { tool: :rain, from: hand_at(from), to: hand_at(to) })
    }

    if reports > 0 {
      @world.touch(Stroke { tool: :rain, from: hand_at(now + 1), to: hand_at(now + 1), drops: 1 })
    }

    @world.tick(has_showers: true)
  }

  @world.present.front.floor.network.census.cells()
}

fn hand_at(tick: F64) -> Vec2<F32> {
  vec2(22 + 20 * (tick * 0.05).sin(), 12 + 10 * (tick * 0.0137).sin()).to_f32()
}

// Makes the next stretch of layers that a viewer at `shown` wants, and returns how many it has.
export fn Hour.recall(edit self, shown: Int) -> Int {
  @recalled.keep_only_near(shown, @world.rock)
  wanted = @recalled.most_wanted(shown, @world.rock) else return 0
  stretch = @recalled.gap_round(wanted, shown, @world.rock)
  @recalled.keep(stretch.highest, stretch.replay(@world.beds[wanted / layers_per_bed]))
  stretch.deepest - stretch.highest + 1
}

export fn Hour.start_rerun(edit self, shown: Int) {
  @rerun = Rerun(rerun.bookmark(@world.beds[shown / layers_per_bed], shown))
}

// Watches this many ticks again, and keeps the old layers that they lay, as the page does.
export fn Hour.watch(edit self, ticks: Int) {
  edit rerun = @rerun else panic("no rerun has started")
  for _ in 0..ticks {
    layer = rerun.tick(@world) else continue
    @recalled.keep(rerun.present.deepest(), [layer])
    @recalled.keep_only_near(rerun.present.deepest(), @world.rock)
  }
}
