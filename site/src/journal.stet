// All that has happened to the present, in order.
import vectors { Vec2, vec2 }
import ./present { Step, Stroke }

// A hand can make a million strokes in an hour, and most start where the last one ended. So each
// entry has just one point, and a stroke that starts elsewhere comes after a leap. A dry tick is
// one with the showers off.
type Kind = tick | dry_tick | leap | heat | rain

pub data Journal {
  kinds: List<u8> = [],
  drops: List<u8> = [],
  xs: List<F32> = [],
  ys: List<F32> = [],
}

pub fn Journal.new() -> Journal { Journal {} }

pub fn Journal.size(self) -> Int { @kinds.size }

// Every entry of the earlier journal is still here.
pub spec fn Journal.only_adds_to(self, earlier: Journal) -> Bool {
  earlier.kinds.is_prefix_of(@kinds)
    and earlier.drops.is_prefix_of(@drops)
    and @xs.size >= earlier.xs.size
    and @ys.size >= earlier.ys.size
    and identical(@xs[..earlier.xs.size], earlier.xs[..])
    and identical(@ys[..earlier.ys.size], earlier.ys[..])
}

pub fn Journal.note(edit self, step: Step) {
  claim @only_adds_to(old self)

  last = @point_before(@size())
  match step {
    :tick(has_showers) => @add(if has_showers { :tick } else { :dry_tick }, last, 0)
    :touch(stroke) => {
      if stroke.from != last { @add(:leap, stroke.from, 0) }
      @add(if stroke.tool == :heat { :heat } else { :rain }, stroke.to, stroke.drops)
    }
  }
}

fn Journal.add(edit self, kind: Kind, point: Vec2<F32>, drops: u8) {
  @kinds.push(u8(Int(kind)))
  @drops.push(drops)
  @xs.push(point.x)
  @ys.push(point.y)
}

fn Journal.point_before(self, entry: Int) -> Vec2<F32> {
  if entry == 0 { vec2(0, 0) } else { vec2(@xs[entry - 1], @ys[entry - 1]) }
}

// It's none for a leap.
pub fn Journal.step(self, entry: Int) -> Step? {
  (from, to, drops) = (@point_before(entry), @point_before(entry + 1), @drops[entry])
  match Kind.all[@kinds[entry]] {
    :tick => :tick(has_showers: true)
    :dry_tick => :tick(has_showers: false)
    :leap => none
    :heat => :touch(Stroke { tool: :heat, from, to, drops })
    :rain => :touch(Stroke { tool: :rain, from, to, drops })
  }
}

// Gives back the room that was kept for more entries.
pub fn Journal.shrink(edit self) {
  @kinds.shrink_to_fit()
  @drops.shrink_to_fit()
  @xs.shrink_to_fit()
  @ys.shrink_to_fit()
}
