// Which cracks meet at which junctions, and which cells lie between them. Nothing here has a place.
//
// A crack is two "arms", one leaving the junction at each of its ends. Arms 2k and 2k + 1 make up
// crack k. Each arm is also one side of the cell on its right.
import ./census { Census }

// Stands for the junction, the cell or the arm of something that has gone.
const vacant = -1

pub type Trio = (Int, Int, Int)

// `turn` is the next arm round the same junction.
type Arm { turn: Int = vacant, junction: Int = vacant, cell: Int = vacant }

// `arm_at` has one arm of each junction, and `side_of` has one of each cell.
pub type Network {
  arms: List<Arm>,
  arm_at: List<Int>,
  side_of: List<Int>,
  pub readonly census: Census,
}
  claim has_whole_cracks(@arms)
  claim every arm in 0..@arms.size { is_joined(@arms, arm) }
  claim every arm in 0..@arms.size { is_listed(@arms, @arm_at, arm) }
  claim every arm in 0..@arms.size { parts_two_cells(@arms, arm) }
  // The census is right about every cell.
  claim every arm in @arms { vacant <= arm.cell < @census.sides.size }
  claim every cell, sides in @census.sides { sides == count_sides(@arms, cell) }

// The same crack, seen from its other end.
pub fn twin(arm: Int) -> Int {
  if arm % 2 == 0 { arm + 1 } else { arm - 1 }
}

fn is_used(arms: [Arm], arm: Int) -> Bool { 0 <= arm < arms.size and arms[arm].cell != vacant }

fn count_sides(arms: [Arm], cell: Int) -> Int { arms.count(arm => arm.cell == cell) }

// Every crack has both of its ends.
spec fn has_whole_cracks(arms: [Arm]) -> Bool {
  arms.size % 2 == 0
    and every arm in 0..arms.size { is_used(arms, arm) == is_used(arms, twin(arm)) }
}

// Exactly three arms meet at a junction.
fn is_joined(arms: [Arm], arm: Int) -> Bool {
  if not is_used(arms, arm) { return true }
  second = arms[arm].turn
  if second == arm or not is_used(arms, second) { return false }
  third = arms[second].turn
  is_used(arms, third) and arms[third].turn == arm
}

// The three arms that meet have one junction's number, and no other arm has it.
fn is_listed(arms: [Arm], arm_at: [Int], arm: Int) -> Bool {
  if not is_used(arms, arm) { return true }
  (second, junction) = (arms[arm].turn, arms[arm].junction)
  if not is_used(arms, second) or not (0 <= junction < arm_at.size) { return false }
  listed = arm_at[junction]
  arms[second].junction == junction
    and (listed == arm or listed == second or listed == arms[second].turn)
}

// A crack has a different cell on each side, and agrees with the next crack on what's between them.
fn parts_two_cells(arms: [Arm], arm: Int) -> Bool {
  if not is_used(arms, arm) { return true }
  if not is_used(arms, arms[arm].turn) or not is_used(arms, twin(arm)) { return false }
  across = arms[twin(arm)].cell
  across != arms[arm].cell and across == arms[arms[arm].turn].cell
}

// ## Building

// The network in which these arms meet, in turn, at each junction. It's none if that breaks a rule.
pub fn Network.of(junctions: [Trio]) -> Network? {
  var arms = List.filled(3 * junctions.size, Arm {}), arm_at = List.filled(junctions.size, vacant)
  if junctions.flat_map(((a, b, c)) => [a, b, c]).sorted() != List.filled_by(arms.size, k => k) {
    return none
  }

  if arms.size % 2 != 0 { return none }
  for junction, met in junctions {
    join(edit arms, edit arm_at, junction, met, (vacant, vacant, vacant))
  }

  side_of = number_cells(edit arms)
  checked(arms, arm_at, side_of)
}

// Walks round each cell to give it a number, and returns one side of each.
fn number_cells(edit arms: List<Arm>) -> List<Int> {
  var side_of = List<Int>()
  for first in 0..arms.size {
    if arms[first].cell != vacant { continue }
    var side = first
    while arms[side].cell == vacant {
      arms[side].cell = side_of.size
      side = arms[twin(side)].turn
    }

    side_of.push(first)
  }

  side_of
}

fn checked(take arms: List<Arm>, take arm_at: List<Int>, take side_of: List<Int>) -> Network? {
  if arms.size % 2 != 0 or not arms.all(arm => vacant <= arm.cell < side_of.size) { return none }
  for arm in 0..arms.size {
    if not is_joined(arms, arm) or not is_listed(arms, arm_at, arm) { return none }
    if not parts_two_cells(arms, arm) { return none }
  }

  counted = try Census.of(List.filled_by(side_of.size, cell => count_sides(arms, cell)))
  Network { arms, arm_at, side_of, census: counted }
}

// Has three arms meet at a junction, each with its cell on its right.
fn join(edit arms: List<Arm>, edit arm_at: List<Int>, junction: Int, met: Trio, cells: Trio) {
  arms[met.0] = Arm { turn: met.1, junction, cell: cells.0 }
  arms[met.1] = Arm { turn: met.2, junction, cell: cells.1 }
  arms[met.2] = Arm { turn: met.0, junction, cell: cells.2 }
  arm_at[junction] = met.0
}

// ## Packing

// A network in two bytes to a number. The census can be counted again.
pub data Packed {
  turns: List<i16>,
  junctions: List<i16>,
  cells: List<i16>,
  arm_at: List<i16>,
  side_of: List<i16>,
}

pub fn Network.pack(self) -> Packed {
  Packed {
    turns: @arms.map(arm => i16(arm.turn)),
    junctions: @arms.map(arm => i16(arm.junction)),
    cells: @arms.map(arm => i16(arm.cell)),
    arm_at: @arm_at.map(arm => i16(arm)),
    side_of: @side_of.map(side => i16(side)),
  }
}

pub fn Packed.unpack(self) -> Network {
  arms = List.filled_by(@turns.size, k => Arm {
    turn: @turns[k],
    junction: @junctions[k],
    cell: @cells[k],
  })

  checked(arms, @arm_at.map(arm => Int(arm)), @side_of.map(side => Int(side)))
    else panic("only a sound network is packed")
}

// ## Looking

// Numbers are used again, so some of those below each limit may be vacant.
pub fn Network.arm_limit(self) -> Int { @arms.size }
pub fn Network.junction_limit(self) -> Int { @arm_at.size }
pub fn Network.cell_limit(self) -> Int { @census.sides.size }

pub fn Network.has_arm(self, arm: Int) -> Bool { @arms[arm].cell != vacant }
pub fn Network.has_junction(self, junction: Int) -> Bool { @arm_at[junction] != vacant }
pub fn Network.has_cell(self, cell: Int) -> Bool { @sides(cell) > 0 }

pub spec fn Network.uses(self, junction: Int) -> Bool {
  0 <= junction < @arm_at.size and @arm_at[junction] != vacant
}

pub spec fn Network.has_junctions_of(self, earlier: Network) -> Bool {
  every junction in 0..earlier.arm_at.size {
    if earlier.uses(junction) { @uses(junction) }
  }
}

pub fn Network.start(self, arm: Int) -> Int { @arms[arm].junction }
pub fn Network.end(self, arm: Int) -> Int { @arms[twin(arm)].junction }
pub fn Network.cell(self, arm: Int) -> Int { @arms[arm].cell }
pub fn Network.cell_across(self, arm: Int) -> Int { @arms[twin(arm)].cell }
pub fn Network.turn(self, arm: Int) -> Int { @arms[arm].turn }

// The cell that only touches the arm where it starts.
pub fn Network.cell_behind(self, arm: Int) -> Int { @cell_across(@turn(arm)) }

// The sides after and before this one, going clockwise round its cell.
pub fn Network.next(self, side: Int) -> Int { @turn(twin(side)) }
pub fn Network.previous(self, side: Int) -> Int { twin(@turn(@turn(side))) }

pub fn Network.sides(self, cell: Int) -> Int { @census.sides[cell] }
pub fn Network.first_side(self, cell: Int) -> Int { @side_of[cell] }
pub fn Network.first_arm(self, junction: Int) -> Int { @arm_at[junction] }

// All the sides of a cell, clockwise from this one.
pub fn Network.ring_from(self, first: Int) -> List<Int> {
  var ring: List<Int> = [first]
  for k in 1..@sides(@cell(first)) { ring.push(@next(ring[k - 1])) }
  ring
}

pub fn Network.ring(self, cell: Int) -> List<Int> { @ring_from(@side_of[cell]) }

pub fn Network.cells(self) -> List<Int> {
  List.filled_by(@cell_limit(), cell => cell).filter(cell => @has_cell(cell))
}

pub fn Network.mistakes(self) -> List<Int> { @cells().filter(cell => @sides(cell) != 6) }

// One arm of each crack.
pub fn Network.cracks(self) -> List<Int> {
  List.filled_by(@arms.size / 2, crack => 2 * crack).filter(arm => @has_arm(arm))
}

// ## The three rewirings

// Nothing else changes what touches what. Of the floor's four moves, a drift needs no rewiring and
// a swap needs one. surgery.stet makes a split or a healing out of several.

// Turns a crack a quarter turn, so that it parts the two cells that were at its ends.
pub fn Network.swap(edit self, arm: Int) -> Bool {
  require @has_arm(arm)
  claim if not result { identical(self, old self) }

  // The sides before and after it now meet, at the junction where it started.
  claim if result {
    @start(old @next(arm)) == old @start(arm) and @previous(old @next(arm)) == old @previous(arm)
  }

  // The junction before that one is left alone.
  claim every k, other in old @arms {
    if other.junction == old @start(@previous(arm)) { @arms[k] == other }
  }

  back = twin(arm)
  (near, near_left) = (@arms[arm].junction, @arms[arm].turn)
  (far, far_right) = (@arms[back].junction, @arms[back].turn)
  (near_right, far_left) = (@arms[near_left].turn, @arms[far_right].turn)
  (right, left) = (@arms[arm].cell, @arms[back].cell)
  (behind, ahead) = (@arms[near_right].cell, @arms[far_left].cell)
  if not @census.swap(right, left, behind, ahead) { return false }

  join(edit @arms, edit @arm_at, near, (arm, near_right, far_right), (ahead, behind, right))
  join(edit @arms, edit @arm_at, far, (back, far_left, near_left), (behind, ahead, left))
  @side_of[right] = far_right
  @side_of[left] = near_left
  true
}

// Turns the junction where an arm starts into a triangle. That arm keeps the junction's number.
pub fn Network.open_triangle(edit self, x: Int) {
  require @has_arm(x)
  spec y = old @turn(x)
  spec z = old @turn(@turn(x))
  claim @has_junctions_of(old self)

  // The other two arms get a new junction each, with a new crack between them.
  claim @start(y) != @start(z) and not (old self).uses(@start(y)) and not (old self).uses(@start(z))
  claim @has_arm(y) and @has_arm(z) and @previous(z) == @turn(y)

  xy = @vacant_crack(0)
  yz = @vacant_crack(xy + 2)
  zx = @vacant_crack(yz + 2)
  y_junction = @vacant_junction(0)
  z_junction = @vacant_junction(y_junction + 1)
  @wire_triangle(x, xy, yz, zx, y_junction, z_junction)
}

fn Network.wire_triangle(
  edit self,
  x: Int,
  xy: Int,
  yz: Int,
  zx: Int,
  y_junction: Int,
  z_junction: Int,
) {
  require @has_arm(x)
  require xy < yz < zx and xy % 2 == 0 and yz % 2 == 0 and zx % 2 == 0
  require not @has_arm(xy) and not @has_arm(yz) and not @has_arm(zx)
  require y_junction < z_junction
    and not @has_junction(y_junction)
    and not @has_junction(z_junction)

  y = @arms[x].turn
  z = @arms[y].turn
  (yx, zy, xz) = (xy + 1, yz + 1, zx + 1)
  prove not @has_arm(yx) and not @has_arm(zy) and not @has_arm(xz)
  (x_cell, y_cell, z_cell) = (@arms[x].cell, @arms[y].cell, @arms[z].cell)
  x_junction = @arms[x].junction
  triangle = @census.vacancy()
  @census.open(triangle, x_cell, y_cell, z_cell)

  join(edit @arms, edit @arm_at, x_junction, (x, xy, xz), (x_cell, y_cell, triangle))
  join(edit @arms, edit @arm_at, y_junction, (y, yz, yx), (y_cell, z_cell, triangle))
  join(edit @arms, edit @arm_at, z_junction, (z, zx, zy), (z_cell, x_cell, triangle))
  if triangle == @side_of.size { @side_of.push(yx) } else { @side_of[triangle] = yx }

  prove meet(@arms, x, xy, xz)
  prove meet(@arms, y, yz, yx)
  prove meet(@arms, z, zx, zy)
  proof the_rest_is_undisturbed(old @arms, @arms, Patch { x, y, z, a: xy, b: yz, c: zx })
}

// Shrinks a triangle to the junction where this side of it starts.
pub fn Network.close_triangle(edit self, xz: Int) -> Bool {
  require @has_arm(xz)
  claim if not result { identical(self, old self) }

  zy = @arms[twin(xz)].turn
  yx = @arms[twin(zy)].turn
  if @arms[twin(yx)].turn != xz { return false }
  (x, y, z) = (@arms[xz].turn, @arms[yx].turn, @arms[zy].turn)
  (x_cell, y_cell, z_cell) = (@arms[x].cell, @arms[y].cell, @arms[z].cell)
  if not @census.close(@arms[xz].cell, x_cell, y_cell, z_cell) { return false }

  junction = @arms[x].junction
  @arm_at[@arms[y].junction] = vacant
  @arm_at[@arms[z].junction] = vacant
  remove_crack(edit @arms, xz)
  remove_crack(edit @arms, zy)
  remove_crack(edit @arms, yx)
  join(edit @arms, edit @arm_at, junction, (x, y, z), (x_cell, y_cell, z_cell))
  @side_of[x_cell] = x
  @side_of[y_cell] = y
  @side_of[z_cell] = z

  prove meet(@arms, x, y, z)
  proof the_rest_is_undisturbed(old @arms, @arms, Patch { x, y, z, a: xz, b: zy, c: yx })
  true
}

fn remove_crack(edit arms: List<Arm>, arm: Int) {
  arms[arm] = Arm {}
  arms[twin(arm)] = Arm {}
}

// The first arm of a vacant crack, looking from this even number on.
fn Network.vacant_crack(edit self, from: Int) -> Int {
  if @arms[from..].find_where(arm => arm.cell == vacant) is some(skipped) { return from + skipped }
  @arms.push(Arm {})
  @arms.push(Arm {})
  @arms.size - 2
}

fn Network.vacant_junction(edit self, from: Int) -> Int {
  if @arm_at[from..].find(vacant) is some(skipped) { return from + skipped }
  @arm_at.push(vacant)
  @arm_at.size - 1
}

// ## For the proofs

// The arms x, y and z that lead away from a triangle, and one arm of each of its three cracks.
type Patch { x: Int, y: Int, z: Int, a: Int, b: Int, c: Int }

spec fn Patch.has(self, arm: Int) -> Bool {
  is_side = arm == @a or arm == @b or arm == @c
  is_twin = arm == twin(@a) or arm == twin(@b) or arm == twin(@c)
  arm == @x or arm == @y or arm == @z or is_side or is_twin
}

spec fn is_sound(arms: [Arm], arm: Int) -> Bool {
  is_joined(arms, arm) and parts_two_cells(arms, arm)
}

spec fn meet(arms: [Arm], a: Int, b: Int, c: Int) -> Bool {
  is_sound(arms, a) and is_sound(arms, b) and is_sound(arms, c)
}

// Rejoining the arms of a few whole junctions doesn't disturb any other junction.
proof fn the_rest_is_undisturbed(before: [Arm], after: [Arm], patch: Patch) {
  require before.size <= after.size
  require every arm in 0..before.size { is_joined(before, arm) }
  require every arm in 0..before.size { parts_two_cells(before, arm) }
  require every k, arm in before {
    if patch.has(k) and arm.cell != vacant { patch.has(arm.turn) }
  }

  require every k, arm in after { patch.has(k) or before.get(k) == arm }
  require every k, arm in before {
    patch.has(twin(k)) or after[k].cell == arm.cell or arm.cell == vacant
  }

  require every arm in 0..after.size {
    if patch.has(arm) { is_sound(after, arm) }
  }

  claim every arm in 0..after.size { is_joined(after, arm) }
  claim every arm in 0..after.size { parts_two_cells(after, arm) }
}
