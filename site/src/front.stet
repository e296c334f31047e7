// The cooling front: the one level of the lake at which cracks are still moving.
import random { Rng }
import ./cracking { Manner }
import ./draft { Draft }
import ./easing
import ./floor { Floor }
import ./skin
import ./weather { Weather, melting_point }

pub const ticks_a_second = 30

// Areas, where a fair cell's is 1.
const largest_pool = 4.4
const largest_dry_cell = 1.6
const largest_soaked_cell = 0.24

// Rain stops shattering at this many cells, so that the page stays quick.
pub const most_cells = 2400

const recracking = Manner { wander: 0.6, tries: 2, speed: 1.6, pause: 0.3 }
const shattering = Manner { wander: 0.4, tries: 2, speed: 6.0, pause: 0.0 }

// A cell's glow follows its sides, a moment behind. It's -1 for five, 0 for six and 1 for seven.
pub type Front {
  pub readonly floor: Floor,
  pub weather: Weather = Weather(),
  pub readonly glows: List<F64>,
  pub readonly draft: Draft = Draft {},
  pub readonly ticks: Int = 0,
  rng: Rng,
}

pub fn Front.new(seed: Int) -> Front {
  var rng = random.new(seed)
  floor = skin.first_cracks(edit rng)
  Front { glows: List.filled(floor.network.cell_limit(), 0.0), floor, rng }
}

pub type PackedRng = (u64, u64, u64, u64)

pub fn unpack_rng(packed: PackedRng) -> Rng {
  Rng.from_stand_in(packed) else panic("only a working generator is packed")
}

pub data Packed {
  floor: floor.Packed,
  spots: List<F64>,
  glows: List<F64>,
  draft: Draft,
  ticks: Int,
  rng: PackedRng,
}

pub fn Front.pack(self) -> Packed {
  Packed {
    floor: @floor.pack(),
    spots: @weather.spots,
    glows: @glows,
    draft: @draft,
    ticks: @ticks,
    rng: @rng.stand_in(),
  }
}

pub fn Packed.unpack(self) -> Front {
  Front {
    floor: @floor.unpack(),
    weather: Weather.of(@spots),
    glows: @glows,
    draft: @draft,
    ticks: @ticks,
    rng: unpack_rng(@rng),
  }
}

pub fn Front.now(self) -> F64 { F64(@ticks) / F64(ticks_a_second) }

pub spec fn Front.differs_only_in_weather(self, other: Front) -> Bool {
  identical(self, Front { ..other, weather: @weather })
}

pub fn Front.tick(edit self) {
  claim @ticks == old @ticks + 1

  // 64 grains along both axes come to less than a tenth of a pace.
  claim @floor.is_within(64, old @floor)
  claim never uses Floor.split except [Front.crack_large_cells]

  @ticks += 1
  @weather.fade(1.0 / F64(ticks_a_second))
  var areas = easing.center_cells(edit @floor)

  // Cracking comes before any healing, so that no number stands for two junctions in one tick.
  @crack_large_cells(edit areas)
  molten = @molten_cracks()
  for arm in molten { @floor.soften(arm, @now()) }

  healing = pair_off(@floor, molten, areas)
  easing.ease(edit @floor, areas, healing, @draft, @now())
  for arm in healing {
    // A healing renumbers the cracks around it, so each has to be looked at again.
    if @floor.network.has_arm(arm) and @is_molten(arm) { _ = @floor.heal(arm, @now()) }
  }

  @draft.follow(@floor, @now())
  @follow_glows()
}

fn Front.molten_cracks(self) -> List<Int> {
  if not @weather.spots.any(spot => spot > melting_point) { return [] }
  @floor.network.cracks().filter(arm => @is_molten(arm))
}

fn Front.is_molten(self, arm: Int) -> Bool {
  middle = @floor.start(arm).plus(@floor.span(arm) / 2.0)
  @weather.at(middle) > melting_point and @floor.age(arm, @now()) >= 0.0
}

// Chooses cracks to heal, so that no cell is in two merges at once or grows too large.
fn pair_off(floor: Floor, molten: [Int], areas: [F64]) -> List<Int> {
  var chosen = List<Int>(), is_taken = List.filled(areas.size, false)
  for arm in molten {
    (one, other) = (floor.network.cell(arm), floor.network.cell_across(arm))
    if is_taken[one] or is_taken[other] or areas[one] + areas[other] > largest_pool { continue }
    is_taken[one] = true
    is_taken[other] = true
    chosen.push(arm)
  }

  chosen
}

// A cell cracks if it's too large for how fast it's cooling. A molten one can't.
fn Front.crack_large_cells(edit self, edit areas: List<F64>) {
  claim @floor.only_adds_to(old @floor)

  // A new crack runs between two that are wholly open.
  claim before Floor.split(floor, from, to) {
    floor.age(from.side, old @now()) >= 0.0 and floor.age(to.side, old @now()) >= 0.0
  }

  var room = most_cells - @floor.network.census.cells()
  for cell in 0..areas.size {
    if not @floor.network.has_cell(cell) { continue }
    temperature = @weather.at(@floor.hearts[cell])
    is_soaked = temperature < -0.4
    largest = if is_soaked { largest_soaked_cell } else { largest_dry_cell }
    if areas[cell] <= largest or temperature > melting_point or room <= 0 { continue }
    if not @is_outlined(cell) or not @rng.chance(0.4) { continue }

    manner = if is_soaked { shattering } else { recracking }
    arm = cracking.crack(edit @floor, cell, manner, @now(), edit @rng) else continue
    added = @floor.network.cell_across(arm)
    areas.grow_by(@floor.network.cell_limit() - areas.size, 0.0)
    for half in [cell, added] { areas[half] = @floor.area(half) }
    @glows.grow_by(@floor.network.cell_limit() - @glows.size, 0.0)
    @glows[added] = @glows[cell]
    room -= 1
  }
}

// Whether the cracks all round a cell have opened.
fn Front.is_outlined(self, cell: Int) -> Bool {
  @floor.network.ring(cell).all(side => @floor.age(side, @now()) >= 0.0)
}

// A cell lights up faster than it fades, so a travelling pair leaves a short trail.
fn Front.follow_glows(edit self) {
  for cell in 0..@glows.size {
    sides = @floor.network.sides(cell)
    is_lit = sides != 0 and sides != 6 and @is_outlined(cell)
    goal = if is_lit { F64(sides - 6).clamp(-2.0, 2.0) } else { 0.0 }
    @glows[cell] += (goal - @glows[cell]) * (if is_lit { 0.12 } else { 0.04 })
  }
}
