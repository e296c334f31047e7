// The depth gauge, which stands for all the rock from layer 0 to the newest.
import ./depth
import ./readings
import ./survey

// The pointer that has hold of the gauge.
var grip: Int? = none

fn grab(event: PointerEvent) {
  @grip = event.id
  slide(event)
}

fn slide(event: PointerEvent) {
  if @grip != event.id { return }
  share = event.y / max(event.height, 1.0)
  depth.go_to((share * F64(survey.deepest)).round().to_int_clamped(0, survey.deepest))
}

fn release(event: PointerEvent) {
  if @grip == event.id { let_go() }
}

pub fn let_go() { @grip = none }

fn press_key(event: KeyEvent) {
  if event.alt or event.ctrl or event.meta { return }
  match event.key {
    "ArrowUp" | "ArrowLeft" => depth.climb(1.0)
    "ArrowDown" | "ArrowRight" => depth.climb(-1.0)
    else => return
  }

  event.prevent_default()
}

// It isn't an <input>, because on some phones only the thumb of one takes a finger.
pub view Gauge() {
  // A lake of one layer is drawn as if it had two.
  live span = max(survey.deepest, 1)

  <div
    class="gauge"
    role="slider"
    tabindex="0"
    aria-label="Depth"
    aria-orientation="vertical"
    aria-valuemin="0"
    aria-valuemax={survey.deepest}
    aria-valuenow={depth.shown}
    aria-valuetext="Layer {depth.shown.with_commas()}, {readings.percent_hexagons}% six-sided"
    data-tip="Your marks, and the share of six-sided cells at each depth"
    style.--deepest={@span}
    on.pointerdown={grab(event)}
    on.pointermove={slide(event)}
    on.pointerup={release(event)}
    on.pointercancel={release(event)}
    on.contextmenu={event.prevent_default()}
    on.keydown={press_key(event)}
  >
    <svg viewBox="0 0 100 {@span}" preserveAspectRatio="none" aria-hidden="true">
      <polygon points={survey.chart_outline}/>
    </svg>
    <div class="handle" style.--shown={depth.shown}></div>
    for mark in survey.all_marks key mark.first {
      <div
        class="mark"
        class.heat={mark.touch.has_heat}
        class.rain={mark.touch.has_rain}
        style.--first={mark.first}
        style.--last={mark.last}
      ></div>
    }
  </div>
}
