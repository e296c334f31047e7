// The floor: a network of cracks that's laid out on the lake.
//
// Each cell has a heart, from which every one of its sides can be seen from the inside. While that
// holds, no cracks cross and no cells overlap, so any change that would spoil it is refused.
//
// The cracks change by four moves: a drift, a swap, a split and a healing.
import vectors { vec2 }
import ./lake { Place, Span }
import ./network { Network, twin }
import ./surgery

// How far a junction can drift in a tick, and how far it can shift in a swap, in grains.
pub const drift_stride = 16
pub const swap_stride = 48

// Only a crack that's shorter than this can be swapped.
pub const swap_length = 0.06

// A crack can only heal if the cracks at its ends are this close to running straight past them.
const healing_slack = 0.06

// The times at which a crack reached the start of an arm, and was last swapped, in seconds.
pub data Timing { opened_at: F64, swapped_at: F64 = -1000.0 }

// `places` is by junction, `hearts` is by cell, and `timings` is by arm.
pub type Floor {
  pub readonly network: Network,
  pub readonly places: List<Place>,
  pub readonly hearts: List<Place>,
  pub readonly timings: List<Timing>,
}

// It's none if the places would fold a cell over.
pub fn Floor.of(
  take network: Network,
  take places: List<Place>,
  take timings: List<Timing>,
) -> Floor? {
  hearts = List.filled_by(network.cell_limit(), cell => {
    balance_point(network.ring(cell).map(side => places[network.start(side)]))
  })

  floor = Floor { network, places, hearts, timings }
  if not floor.is_flat() { return none }
  floor
}

// ## Packing

// Swaps happen at few enough times that each arm's `swaps` is a position in `swap_times`.
pub data Packed {
  network: network.Packed,
  places: List<u32>,
  hearts: List<u32>,
  opened_at: List<F64>,
  swap_times: List<F64>,
  swaps: List<u16>,
}

pub fn Floor.pack(self) -> Packed {
  var swap_times = @timings.map(timing => timing.swapped_at).sorted()
  swap_times.dedup()
  swap_times.shrink_to_fit()
  swaps = @timings.map(timing => u16(swap_times.partition_point(time => time < timing.swapped_at)))
  Packed {
    network: @network.pack(),
    places: @places.map(place => place.pack()),
    hearts: @hearts.map(heart => heart.pack()),
    opened_at: @timings.map(timing => timing.opened_at),
    swap_times,
    swaps,
  }
}

pub fn Packed.unpack(self) -> Floor {
  Floor {
    network: @network.unpack(),
    places: @places.map(Place.unpack),
    hearts: @hearts.map(Place.unpack),
    timings: List.filled_by(@swaps.size, arm => Timing {
      opened_at: @opened_at[arm],
      swapped_at: @swap_times[@swaps[arm]],
    }),
  }
}

// ## Looking

pub fn Floor.start(self, arm: Int) -> Place { @places[@network.start(arm)] }
pub fn Floor.end(self, arm: Int) -> Place { @places[@network.end(arm)] }
pub fn Floor.span(self, arm: Int) -> Span { @start(arm).to(@end(arm)) }

// How long the whole of a crack has been open. It's negative while the crack is still on its way.
pub fn Floor.age(self, arm: Int, now: F64) -> F64 {
  now - max(@timings[arm].opened_at, @timings[twin(arm)].opened_at)
}

pub fn Floor.area(self, cell: Int) -> F64 {
  @network.ring(cell).sum(side => @hearts[cell].to(@start(side)).cross(@span(side))) / 2.0
}

// Whether every cell's heart can see all of its sides.
pub fn Floor.is_flat(self) -> Bool {
  for arm in 0..@network.arm_limit() {
    if @network.has_arm(arm) and not @fits(arm, @start(arm), @end(arm)) { return false }
  }

  true
}

// Whether the cells on both sides of an arm could see it, if it ran between these places.
fn Floor.fits(self, arm: Int, start: Place, end: Place) -> Bool {
  sees(@hearts[@network.cell(arm)], start, end)
    and sees(@hearts[@network.cell_across(arm)], end, start)
}

// A side that reached halfway round the lake would be taken to run the other way, so none may.
fn sees(heart: Place, start: Place, end: Place) -> Bool {
  (from, to) = (heart.to(start), heart.to(end))
  from.cross(to) > 0.0
    and 2.0 * (to.x - from.x).abs() < F64(lake.width)
    and 2.0 * (to.y - from.y).abs() < F64(lake.height)
}

// The point on which a tile with these corners would balance.
fn balance_point(corners: [Place]) -> Place {
  var weight = 0.0, moment = vec2(0.0, 0.0)
  for k in 2..corners.size {
    (from, to) = (corners[0].to(corners[k - 1]), corners[0].to(corners[k]))
    weight += from.cross(to)
    moment += (from + to) * from.cross(to)
  }

  if weight > 0.0 { corners[0].plus(moment / (3.0 * weight)) } else { corners[0] }
}

// ## Moving

// No junction of the earlier floor has gone more than this many grains along either axis.
pub spec fn Floor.is_within(self, grains: Int, earlier: Floor) -> Bool {
  @places.size >= earlier.places.size and every junction, place in earlier.places {
    if earlier.network.uses(junction) { place.is_within(grains, @places[junction]) }
  }
}

// Moves each junction a little way by its push, unless that would fold a cell over.
pub fn Floor.drift(edit self, pushes: [Span]) {
  claim identical(@network, old @network) and @places.size == old @places.size
  claim every junction, place in old @places { place.is_within(16, @places[junction]) }

  for junction, push in pushes {
    if not @network.has_junction(junction) { continue }
    place = @places[junction].step(push, drift_stride)
    if place != @places[junction] and @has_room(junction, place) { @places[junction] = place }
  }
}

fn Floor.has_room(self, junction: Int, place: Place) -> Bool {
  first = @network.first_arm(junction)
  second = @network.turn(first)
  third = @network.turn(second)
  @fits(first, place, @end(first))
    and @fits(second, place, @end(second))
    and @fits(third, place, @end(third))
}

// Moves a cell's heart, unless it would lose sight of a side.
pub fn Floor.move_heart(edit self, cell: Int, by: Span) {
  claim identical(self, Floor { ..old self, hearts: @hearts })

  heart = @hearts[cell].plus(by)
  if heart == @hearts[cell] { return }
  var side = @network.first_side(cell)
  for _ in 0..@network.sides(cell) {
    if not sees(heart, @start(side), @end(side)) { return }
    side = @network.next(side)
  }

  @hearts[cell] = heart
}

// Lets a crack that has shrunk to almost nothing open again the other way.
pub fn Floor.swap(edit self, arm: Int, now: F64) -> Bool {
  claim if not result { identical(self, old self) }
  claim @places.size == old @places.size
  claim every junction, place in old @places { place.is_within(48, @places[junction]) }
  claim every junction, place in old @places {
    junction == old @network.start(arm)
      or junction == old @network.end(arm)
      or identical(place, @places[junction])
  }

  (back, span) = (twin(arm), @span(arm))
  if span.length() >= swap_length { return false }
  sideways = span.perpendicular().normalize_or_zero() * (swap_length / 2.0)
  (near, far) = (@network.start(arm), @network.end(arm))
  near_place = @places[near].step(span / 2.0 + sideways, swap_stride)
  far_place = @places[far].step(span / -2.0 - sideways, swap_stride)
  if not @fits_swapped(arm, near_place, far_place) { return false }
  if not @fits_swapped(back, far_place, near_place) or not @network.swap(arm) { return false }

  @places[near] = near_place
  @places[far] = far_place
  @timings[arm].swapped_at = now
  @timings[back].swapped_at = now
  true
}

// After a swap, an arm starts between the sides that came before and after it.
fn Floor.fits_swapped(self, arm: Int, start: Place, end: Place) -> Bool {
  (before, after) = (@network.previous(arm), @network.next(arm))
  @fits(before, @start(before), start)
    and @fits(after, start, @end(after))
    and sees(@hearts[@network.cell_across(after)], start, end)
}

// ## Splitting and healing

// Where a new crack meets a side, as a share of the way along it, and when it gets there.
pub data Landing { side: Int, share: F64, time: F64 }

// One corner of a cell, with the timings of the sides that arrive at it and leave it.
type Corner { place: Place, arriving: Timing, leaving: Timing }

// When the crack reached a point that's this share of the way along it.
pub fn Floor.opened_at(self, arm: Int, share: F64) -> F64 {
  @timings[arm].opened_at * (1.0 - share) + @timings[twin(arm)].opened_at * share
}

spec fn Floor.place_of(self, landing: Landing) -> Place {
  @start(landing.side).plus(@span(landing.side) * landing.share)
}

// Every junction of the earlier floor is still here, and hasn't moved.
pub spec fn Floor.only_adds_to(self, earlier: Floor) -> Bool {
  @network.has_junctions_of(earlier.network) and @is_within(0, earlier)
}

// Runs a crack across a cell, from one of its sides to another. It returns the crack's arm, which
// has the old cell on its right.
pub fn Floor.split(edit self, from: Landing, to: Landing) -> Int? {
  claim if result is none { identical(self, old self) }
  claim @only_adds_to(old self)
  claim if result is some(arm) {
    @start(arm) == old @place_of(from) and @end(arm) == old @place_of(to)
  }

  old_corners = @corners_from(@network.next(from.side))
  cut_off = try @network.ring_from(from.side).find(to.side)
  if cut_off == 0 { return none }
  (start, end) = (try @corner_at(from), try @corner_at(to))
  kept = [start, end.reversed()] + old_corners[cut_off..]
  added = [end, start.reversed()] + old_corners[..cut_off]
  (kept_heart, added_heart) = (try heart_of(kept), try heart_of(added))

  arm = try surgery.split(edit @network, from.side, to.side)
  @places.grow_by(@network.junction_limit() - @places.size, start.place)
  @hearts.grow_by(@network.cell_limit() - @hearts.size, added_heart)
  @timings.grow_by(@network.arm_limit() - @timings.size, start.leaving)
  @places[@network.start(arm)] = start.place
  @places[@network.end(arm)] = end.place
  @lay_out(arm, kept, kept_heart)
  @lay_out(twin(arm), added, added_heart)
  arm
}

// Makes a crack as good as new.
pub fn Floor.soften(edit self, arm: Int, now: F64) {
  @timings[arm].opened_at = now
  @timings[twin(arm)].opened_at = now
}

// The way from an arm's start to where the other two cracks there would run straight.
pub fn Floor.way_to_straight(self, arm: Int) -> Span {
  left = @span(@network.turn(arm))
  chord = @span(@network.turn(@network.turn(arm))) - left
  left + chord * (-left.dot(chord) / max(chord.length_squared(), 1e-9)).clamp(0.1, 0.9)
}

// Closes a crack, if its ends can go without a jump. The cell on the arm's left takes in the other.
pub fn Floor.heal(edit self, arm: Int, now: F64) -> Bool {
  claim if not result { identical(self, old self) }
  claim identical(@places, old @places)
  claim if result {
    old @has_open_neighbors(arm, now) and old @has_open_neighbors(twin(arm), now)
  }

  if not @can_lose_start(arm, now) or not @can_lose_start(twin(arm), now) { return false }
  if not surgery.can_merge(@network, arm) { return false }
  corners = @corners_from(arm)[2..] + @corners_from(twin(arm))[2..]
  heart = heart_of(corners) else return false

  (keeper, first_junction) = (@network.cell_across(arm), @network.end(@network.next(arm)))
  surgery.merge(edit @network, arm)
  first = @network.ring(keeper).first_where(side => @network.start(side) == first_junction)
  @lay_out(first else panic("a merge lost a corner"), corners, heart)
  true
}

// Every other crack at the arm's start has finished growing.
pub spec fn Floor.has_open_neighbors(self, arm: Int, now: F64) -> Bool {
  every other in 0..@network.arm_limit() {
    if other != arm and @network.has_arm(other) and @network.start(other) == @network.start(arm) {
      @age(other, now) >= 0.0
    }
  }
}

// Whether the two other cracks at an arm's start could be made into one. If either were still
// growing, that would open or shut a stretch of it at a stroke.
fn Floor.can_lose_start(self, arm: Int, now: F64) -> Bool {
  // Floor.heal claims this of both ends. Proving it here, one end at a time, spares a long search.
  claim if result and @network.has_arm(arm) { @has_open_neighbors(arm, now) }

  left = @network.turn(arm)
  right = @network.turn(left)
  @age(left, now) >= 0.0
    and @age(right, now) >= 0.0
    and @way_to_straight(arm).length() <= healing_slack
    and sees(@hearts[@network.cell_behind(arm)], @end(left), @end(right))
}

fn Floor.corners_from(self, first: Int) -> List<Corner> {
  @network.ring_from(first).map(side => Corner {
    place: @start(side),
    arriving: @timings[twin(@network.previous(side))],
    leaving: @timings[side],
  })
}

// The corner at which an old side arrives and the new crack leaves.
fn Floor.corner_at(self, landing: Landing) -> Corner? {
  side = landing.side
  place = @start(side).plus(@span(side) * landing.share)
  if not @fits(side, @start(side), place) or not @fits(side, place, @end(side)) { return none }
  Corner {
    place,
    arriving: Timing { opened_at: @opened_at(side, landing.share) },
    leaving: Timing { opened_at: landing.time },
  }
}

fn Corner.reversed(self) -> Corner {
  Corner { place: @place, arriving: @leaving, leaving: @arriving }
}

fn heart_of(corners: [Corner]) -> Place? {
  heart = balance_point(corners.map(corner => corner.place))
  for k, corner in corners {
    if not sees(heart, corner.place, corners[(k + 1) % corners.size].place) { return none }
  }

  heart
}

// Surgery renumbers the arms round a cell, so this puts their timings back.
fn Floor.lay_out(edit self, first: Int, corners: [Corner], heart: Place) {
  @hearts[@network.cell(first)] = heart
  for k, side in @network.ring_from(first) {
    @timings[side] = corners[k].leaving
    @timings[twin(@network.previous(side))] = corners[k].arriving
  }
}
