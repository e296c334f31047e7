// How many sides each cell has. A cell that isn't six-sided is a "mistake".
//
// Each of the network's three rewirings has a method here. A method that would break one of the
// Census's rules changes nothing, and returns false.

// A cell that has gone has no sides, until its number is used again.
pub type Census { pub readonly sides: List<Int> }
  claim every count in @sides { count == 0 or count >= 3 }
  // For each side that one cell lacks, another has a side too many.
  claim @sides.sum(excess) == 0
  // The floor is never a perfect honeycomb.
  claim @sides.sum(mistakes_in) > 0

fn excess(sides: Int) -> Int {
  if sides <= 0 { 0 } else { sides - 6 }
}

fn mistakes_in(sides: Int) -> Int {
  if sides == 0 or sides == 6 { 0 } else { 1 }
}

pub fn Census.of(take sides: List<Int>) -> Census? {
  claim if result is some(census) { census.sides == old sides }

  if not sides.all(count => count == 0 or count >= 3) { return none }
  if sides.sum(excess) != 0 or sides.sum(mistakes_in) <= 0 { return none }
  Census { sides }
}

pub fn Census.cells(self) -> Int { @sides.count(count => count > 0) }
pub fn Census.gold(self) -> Int { @sides.count(count => 0 < count < 6) }
pub fn Census.hexagons(self) -> Int { @sides.count(count => count == 6) }
pub fn Census.crimson(self) -> Int { @sides.count(count => count > 6) }
pub fn Census.mistakes(self) -> Int { @sides.sum(mistakes_in) }

// A number that no cell has.
pub fn Census.vacancy(edit self) -> Int {
  claim 0 <= result < @sides.size and @sides[result] == 0
  claim @sides == old @sides or @sides == old @sides + [0]

  if @sides.find(0) is some(cell) { return cell }
  @sides.push(0)
  @sides.size - 1
}

// How many more mistakes there would be if a cell gained this many sides.
fn mistakes_gained(sides: Int, gain: Int) -> Int { mistakes_in(sides + gain) - mistakes_in(sides) }

// Cells a and b stop touching, and c and d begin to.
pub fn Census.swap(edit self, a: Int, b: Int, c: Int, d: Int) -> Bool {
  claim if not result { identical(self, old self) }
  claim @sides.size == old @sides.size
  claim if result {
    every cell, count in old @sides {
      @sides[cell] == count + times(cell, c) + times(cell, d) - times(cell, a) - times(cell, b)
    }
  }

  claim if result { c != d }

  if not are_different(a, b, c, d) or @sides[a] <= 3 or @sides[b] <= 3 { return false }
  if @sides[c] == 0 or @sides[d] == 0 { return false }
  parting = mistakes_gained(@sides[a], -1) + mistakes_gained(@sides[b], -1)
  meeting = mistakes_gained(@sides[c], 1) + mistakes_gained(@sides[d], 1)
  if @sides.sum(mistakes_in) + parting + meeting <= 0 { return false }

  @sides[a] -= 1
  @sides[b] -= 1
  @sides[c] += 1
  @sides[d] += 1
  true
}

// A triangle appears at the corner where a, b and c meet.
pub fn Census.open(edit self, triangle: Int, a: Int, b: Int, c: Int) {
  require are_different(triangle, a, b, c)
  require @sides[triangle] == 0 and @sides[a] > 0 and @sides[b] > 0 and @sides[c] > 0
  claim @sides.size == old @sides.size
  claim every cell, count in old @sides {
    @sides[cell]
      == count + 3 * times(cell, triangle) + times(cell, a) + times(cell, b) + times(cell, c)
  }

  @sides[a] += 1
  @sides[b] += 1
  @sides[c] += 1
  @sides[triangle] = 3
}

// The triangle between a, b and c goes.
pub fn Census.close(edit self, triangle: Int, a: Int, b: Int, c: Int) -> Bool {
  claim if not result { identical(self, old self) }
  claim @sides.size == old @sides.size
  claim if result {
    every cell, count in old @sides {
      @sides[cell]
        == count - 3 * times(cell, triangle) - times(cell, a) - times(cell, b) - times(cell, c)
    }
  }

  claim if result { are_different(triangle, a, b, c) }

  if not are_different(triangle, a, b, c) or @sides[triangle] != 3 { return false }
  if @sides[a] <= 3 or @sides[b] <= 3 or @sides[c] <= 3 { return false }
  around =
    mistakes_gained(@sides[a], -1) + mistakes_gained(@sides[b], -1) + mistakes_gained(@sides[c], -1)
  if @sides.sum(mistakes_in) + around <= 1 { return false }

  @sides[a] -= 1
  @sides[b] -= 1
  @sides[c] -= 1
  @sides[triangle] = 0
  true
}

pub fn are_different(a: Int, b: Int, c: Int, d: Int) -> Bool {
  a != b and a != c and a != d and b != c and b != d and c != d
}

pub spec fn times(cell: Int, named: Int) -> Int {
  if cell == named { 1 } else { 0 }
}

// Whatever has happened, there's something of each color to watch.
pub proof fn both_colors_remain(census: Census) { claim census.gold() > 0 and census.crimson() > 0 }
