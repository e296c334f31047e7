// What the viewer has tried so far, which the hints go by. It outlasts a lake.
import ./present { Tool }

pub var tools = Set<Tool>()
pub var has_climbed = false
pub var has_visited_mark = false

pub fn note_tool(tool: Tool) { @tools.add(tool) }
pub fn note_climb() { @has_climbed = true }
pub fn note_visit() { @has_visited_mark = true }
