// What the page knows of all the rock. The world isn't in a var, so views and handlers read this
// copy, which is renewed as each layer is laid.
import ./marks { Mark }
import ./world { World }

pub var deepest = 0
pub var has_cooled = false
pub var chart_outline = ""
pub var all_marks: List<Mark> = []

pub fn renew(world: World) {
  @deepest = world.rock.deepest()
  @has_cooled = world.has_cooled()
  @chart_outline = world.chart.outline()
  @all_marks = world.marks.all
}

pub fn follow(world: World) {
  if @deepest != world.rock.deepest() { renew(world) }
}
