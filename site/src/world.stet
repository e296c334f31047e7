// The lake: its present, and the rock that its cooling front leaves behind.
import ./bed { Bed, layers_per_bed }
import ./chart { Chart }
import ./layer { Layer, ticks_per_layer }
import ./marks { Marks }
import ./present { Present, Stroke }
import ./rock { Rock }
import ./weather { Weather }

// The number of the last layer, which is laid after an hour at the steady speed.
pub const bottom = 18_000

// `rock` has the latest layers at hand, and `beds` can make any layer again.
pub type World {
  pub readonly present: Present,
  pub readonly rock: Rock,
  pub readonly beds: List<Bed>,
  pub readonly chart: Chart,
  pub readonly marks: Marks = Marks(),
}
  // There's a layer for every sixth tick, with none skipped or laid twice.
  claim 0 <= @present.front.ticks <= 108_000 and @rock.deepest() == @present.front.ticks / 6
  claim every number in @rock.highest..=@rock.deepest() {
    identical(@rock.layer(number).time, F64(6 * number) / 30.0)
  }
  // Every layer has a bed.
  claim @beds.size == @rock.deepest() / 250 + 1
  // The chart and the marks stand for all the rock.
  claim @chart.percents.size == @rock.deepest() + 1 and @marks.deepest == @rock.deepest()

// What an earlier world's beds had is still there, and only the last can have gained anything.
spec fn World.only_adds_to_beds(self, earlier: World) -> Bool {
  last = earlier.beds.size - 1
  @beds.size > last
    and identical(@beds[..last], earlier.beds[..last])
    and identical(@beds[last].start, earlier.beds[last].start)
    and @beds[last].journal.only_adds_to(earlier.beds[last].journal)
}

pub fn World.new(seed: Int) -> World {
  claim identical(result.rock.layer(0), Layer.of(result.present.front))
  claim identical(result.beds[0], Bed(result.present))
  claim result.marks.all.is_empty() and result.marks.landed is none
  claim never uses Random
  claim never uses Clock

  present = Present(seed)
  surface = Layer.of(present.front)
  World { chart: Chart(surface.tally), rock: Rock(surface), beds: [Bed(present)], present }
}

pub fn World.ticks(self) -> Int { @present.front.ticks }

pub fn World.has_cooled(self) -> Bool { @rock.deepest() == bottom }

pub fn World.tick(edit self, has_showers: Bool) {
  claim @ticks() == min(old @ticks() + 1, 108_000)
  claim if old @rock.deepest() == 18_000 { identical(self, old self) }
  claim @present.front.floor.is_within(64, old @present.front.floor)

  // With the showers off, no tick lets a drop fall.
  claim before Present.tick(_, is_on) { is_on == has_showers }
  claim if not has_showers { Weather.drip never called }

  // A new layer is the front as this tick leaves it. The latest 900 are kept, just as they were.
  claim if @ticks() % 6 == 0 and @ticks() > old @ticks() {
    identical(@rock.layer(@ticks() / 6), Layer.of(@present.front))
  }

  claim @rock.highest == max(@ticks() / 6 - 899, 0)
  claim every number in @rock.highest..=old @rock.deepest() {
    identical(@rock.layer(number), (old @rock).layer(number))
  }

  claim @only_adds_to_beds(old self)
  claim if @beds.size > old @beds.size { identical(@beds[@beds.size - 1], Bed(@present)) }

  // A new layer is touched if a stroke has landed since the last, whatever showers have fallen.
  claim if @rock.deepest() > old @rock.deepest() {
    @marks.touched == old @marks.touched + [old @marks.landed is not none] and @marks.landed is none
  } else {
    identical(@marks, old @marks)
  }

  claim @marks.keeps_finished(old @marks)
  claim (old @chart.percents).is_prefix_of(@chart.percents)

  if @has_cooled() { return }
  @present.tick(has_showers)
  @beds[@beds.size - 1].note(:tick(has_showers))
  if @present.front.ticks % ticks_per_layer != 0 { return }
  @rock.lay(Layer.of(@present.front))
  @chart.lay(@rock.layer(@rock.deepest()).tally)
  @marks.lay()
  if @rock.deepest() % layers_per_bed == 0 {
    @beds[@beds.size - 1].close()
    @beds.push(Bed(@present))
  }
}

pub fn World.touch(edit self, stroke: Stroke) {
  claim identical(@rock, old @rock) and @present.front.differs_only_in_weather(old @present.front)
  claim if old @rock.deepest() == 18_000 { identical(self, old self) }
  claim @only_adds_to_beds(old self)
  claim identical(@chart, old @chart)
  claim identical(@marks.all, old @marks.all) and @marks.touched == old @marks.touched
  claim if old @rock.deepest() < 18_000 { @marks.landed is not none }

  if @has_cooled() { return }
  @present.touch(stroke)
  @marks.note(stroke)
  @beds[@beds.size - 1].note(:touch(stroke))
}
