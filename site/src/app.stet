// The page: it ticks the world, and has it painted on each frame.
import browser
import gpu
import graphics
import ./front { ticks_a_second }
import ./layout { Layout }
import ./meddling
import ./painter { Painter, Viewpoint }
import ./world { World }

// A slow or hidden tab lets the lake fall behind, and doesn't try to catch up.
const longest_frame_seconds = 0.1

var screen: HTMLCanvasElement? = none
var has_gpu: Bool? = none

// A browser may take its GPU away, as after a long sleep, and then have none for a while.
task find_gpu {
  loop {
    @has_gpu = await gpu.start()
    if @has_gpu == true {
      await gpu.lost()
      @has_gpu = none
    }

    await sleep(2s)
  }
}

task play {
  run while @has_gpu == true and @screen is some(canvas)

  var world = World(1)
  var painter = Painter(world)
  var last_frame = await Window.next_frame(), ticks_due = 0.25
  loop {
    now = await Window.next_frame()
    ticks_due += min((now - last_frame) / 1000.0, longest_frame_seconds) * F64(ticks_a_second)
    last_frame = now
    graphics.resize_to_display(canvas)
    layout = Layout(F32(canvas.width) / F32(max(canvas.height, 1)))
    meddling.apply_strokes(edit world, layout)
    while ticks_due >= 1.0 {
      meddling.apply_hands(edit world, layout)
      world.tick()
      ticks_due -= 1.0
    }

    painter.paint(canvas, world, Viewpoint { layout, line: layout.line_at(0.42) })
  }
}

view Page() {
  <main>
    <canvas
      role="img"
      aria-label="The cracked floor of a cooling lava lake"
      on.mount={@screen = element}
      on.pointerdown={meddling.press(event)}
      on.pointermove={meddling.drag(event)}
      on.pointerup={meddling.lift(event)}
      on.pointercancel={meddling.lift(event)}
      on.contextmenu={event.prevent_default()}
    ></canvas>
    <p>
      <button on.click={meddling.choose(:heat)}>"Heat"</button>
      <button on.click={meddling.choose(:rain)}>"Rain"</button>
    </p>
    if @has_gpu == false { <p>"This page needs WebGPU."</p> }
  </main>
}
