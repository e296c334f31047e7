// The page: it ticks the world, has it painted on each frame, and passes on what the viewer does.
import browser
import gpu
import graphics
import router
import site
import widgets/dialog { ConfirmDialog }
import widgets/shortcuts
import widgets/tooltips { Tooltips }
import ./cliff
import ./controls { Hint, Notice, Order, Readings, Toolbar }
import ./depth
import ./front { ticks_a_second }
import ./gauge { Gauge }
import ./knob { Knob }
import ./meddling
import ./painter { Painter, Viewpoint }
import ./question
import ./readings
import ./recall_job
import ./rerun { Rerun }
import ./rerun_job
import ./showers
import ./slips
import ./speed
import ./survey
import ./viewport
import ./world { World }

const config = site.Config { wasm: ["site/src/bed"] }

// A slow or hidden tab lets the lake fall behind, and doesn't try to catch up.
const longest_frame_seconds = 0.1

var screen: HTMLCanvasElement? = none
var has_gpu: Bool? = none
var gpus_lost = 0
var is_over_cliff = false

// A browser may take its GPU away, as after a long sleep, and then have none for a while.
task find_gpu {
  loop {
    @has_gpu = await gpu.start()
    if @has_gpu == true {
      await gpu.lost()
      @has_gpu = none
      @gpus_lost += 1
    }

    await sleep(2s)
  }
}

task ask_before_leaving {
  run while meddling.has_touched_lake

  // The canvas may never hear of a hand that's lifted behind the browser's question.
  window.on_beforeunload(_ => meddling.lift_all())
  await router.ask_before_leaving("Leave this lake? It will be gone for good.")
}

// The cliff and the gauge may never hear of a pointer that's lifted behind the question.
task drop_grips {
  restart on question.is_open

  cliff.let_go()
  gauge.let_go()
}

task catch_slips { await slips.drop_late_presses() }

// Runs the world until the GPU is lost. Only the painter goes with it.
fn play(edit world: World, edit rerun: Rerun?, canvas: HTMLCanvasElement, start: F64) {
  lost_before = @gpus_lost

  // Starting partway through a tick keeps rounding from moving ticks between frames.
  var painter = Painter(world), last_frame = start, ticks_due = 0.25
  loop {
    now = await Window.next_frame()
    if @gpus_lost != lost_before { return }
    seconds = min((now - last_frame) / 1000.0, longest_frame_seconds)
    last_frame = now

    graphics.resize_to_display(canvas)
    viewport.fit(canvas)
    rerun_job.follow(edit rerun, world)
    rate = if rerun is none { speed.lake_rate } else { speed.rerun_rate }
    ticks_due += seconds * rate * F64(ticks_a_second)
    while ticks_due >= 1.0 {
      tick(edit world, edit rerun)
      ticks_due -= 1.0
    }

    follow_world(world)
    present = if rerun is some(past) { past.present } else { world.present }
    painter.paint(canvas, world.rock, present, recall_job.recalled, viewpoint())
  }
}

// Time passes in the rerun if there is one, and otherwise in the lake.
fn tick(edit world: World, edit rerun: Rerun?) {
  claim if old rerun is not none { identical(world, old world) }

  edit past = rerun else {
    meddling.apply(edit world)
    world.tick(has_showers: showers.are_on)
    return
  }

  if not past.has_caught_up(world) and past.tick(world) is some(layer) {
    recall_job.keep(past.present.deepest(), layer)
    depth.come_down_with_rerun()
  }

  if past.has_caught_up(world) {
    rerun = none
    speed.resume()
  }
}

fn start_on_new_lake(world: World) {
  speed.resume()
  meddling.start_on_new_lake()
  survey.renew(world)
  follow_world(world)
}

// Brings the page's vars up to date, before the world is painted. The layer on show depends on the
// survey, and the readings on that layer and on what's been recalled.
fn follow_world(world: World) {
  survey.follow(world)
  depth.show_next()
  recall_job.follow(world, depth.shown, rerun_job.is_on)
  readings.follow(world)
}

fn viewpoint() -> Viewpoint {
  Viewpoint {
    layout: viewport.layout,
    line: knob.line,
    still: if depth.is_looking_back and not rerun_job.is_playing { depth.shown } else { none },
  }
}

fn press(event: PointerEvent) {
  // These are a mouse's Back and Forward, which mustn't mark a lake on their way out.
  if event.button is 3 | 4 { return }
  if cliff.is_under(event) {
    cliff.grab(event)
  } else {
    speed.resume()
    meddling.press(event)
  }
}

fn move(event: PointerEvent) {
  @is_over_cliff = cliff.is_under(event)
  cliff.pull(event)
  meddling.drag(event)
}

fn lift(event: PointerEvent) {
  cliff.release(event)
  meddling.lift(event)
}

view Page(edit seed: u32 = 1) at "/" {
  var keys = shortcuts.Listener()

  task cool {
    run while @screen is some(canvas)
    restart on @seed

    var world = World(@seed), rerun: Rerun? = none
    start_on_new_lake(world)
    loop {
      now = await Window.next_frame()
      if @has_gpu == true { await play(edit world, edit rerun, canvas, now) }
      meddling.forget_strokes()
    }
  }

  action offer_new_lake() {
    skip if running

    if meddling.has_touched_lake {
      // The canvas may never hear of a hand that's lifted behind the question.
      meddling.lift_all()
      if not await question.ask() { return }
    }

    @seed = u32((Int(@seed) + 1 + Random.below(9999)) % 10_000)
  }

  fn obey(order: Order) {
    match order {
      :heat => meddling.choose(:heat)
      :rain => meddling.choose(:rain)
      :showers => showers.flip()
      :look_back => depth.climb(25.0)
      :come_down => depth.climb(-25.0)
      :surface => depth.go_to_surface()
      :earlier_mark => depth.visit(depth.earlier_mark)
      :later_mark => depth.visit(depth.later_mark)
      :watch_again => speed.toggle_rerun()
      :come_back => speed.resume()
      :pause => speed.toggle(:paused)
      :hurry => speed.toggle(:hurried)
      :new_lake => offer_new_lake()
    }
  }

  // Holding a key down only goes on climbing or coming down. Any other order would flicker, or be
  // given too often.
  fn press_key(event: KeyEvent) {
    if question.is_open { return }
    order = @keys.press(event, controls.commands()) else return
    if not event.repeat or order is :look_back | :come_down { obey(order) }
  }

  <title>"Lava Tidies Itself"</title>
  <main class="dark" on.keydown={press_key(event)}>
    <canvas
      role="img"
      aria-label="The cracked floor of a cooling lava lake, under a cliff of the columns that it has left."
      on.mount={@screen = element}
      class.on-cliff={@is_over_cliff}
      on.pointerdown={press(event)}
      on.pointermove={move(event)}
      on.pointerup={lift(event)}
      on.pointercancel={lift(event)}
      on.wheel={if not event.ctrl { cliff.turn_wheel(event) }}
      on.contextmenu={event.prevent_default()}
    ></canvas>
    <header>
      <hgroup><h1>"Lava Tidies Itself"</h1><Hint/></hgroup>
      <Readings/>
    </header>
    <Notice/>
    <Gauge/>
    <Knob/>
    <Toolbar on.order={obey(value)}/>
    if @has_gpu == false {
      <p class="trouble" role="alert">"This page needs WebGPU."</p>
    }
    <ConfirmDialog/>
    <Tooltips/>
  </main>
}
