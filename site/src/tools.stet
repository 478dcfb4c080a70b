// The tool that's on, which decides what a drag on the sand does.
import ./gesture
import ./studio

pub type Tool = draw | pan | arrange

pub var tool = Tool.draw

pub fn choose(tool: Tool) {
  if (tool == :arrange) != (@tool == :arrange) { gesture.abandon() }
  if tool != :arrange { studio.pick(none) }
  @tool = tool
}
