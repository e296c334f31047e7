// The words and buttons that lie over the picture.
import icons { Icon }
import widgets/shortcuts { Command, Keys }
import ./depth
import ./marks
import ./meddling
import ./readings
import ./rerun_job
import ./showers
import ./speed
import ./survey
import ./tried

pub table Order | label: Str       | keys: Str | tip: Str {
  heat          | "Heat"           | "h"       | "Drag to melt a stripe"
  rain          | "Rain"           | "r"       | "Sprinkle to shatter a patch"
  showers       | "Showers"        | "s"       | "Let showers fall on a tidy lake"
  look_back     | "Look back"      | "b"       | "Climb back up the rock"
  come_down     | "Come down"      | "d"       | "Come back down the rock"
  surface       | "To the surface" | "t"       | "Climb to the first layer"
  earlier_mark  | "Earlier mark"   | "e"       | "Climb to the mark above"
  later_mark    | "Later mark"     | "l"       | "Go down to the mark below"
  watch_again   | "Watch again"    | "w"       | "Play the past from here"
  come_back     | "Back to now"    | "escape"  | "Go down to the cooling front"
  pause         | "Pause"          | "p"       | "Pause"
  hurry         | "Hurry"          | "f"       | "Cool three times as fast"
  new_lake      | "New lake"       | "n"       | "Pour a new lake"
}

pub fn commands() -> List<Command<Order>> {
  Order.all.map(order => Command { id: order, label: order.label, keys: Keys(order.keys) })
}

pub view Toolbar(on.order: Order) {
  if depth.is_looking_back {
    <div class="ways-out">
      <Button order={:surface} on.order={on.order(value)}>"To the surface"</Button>
      <Button order={:come_back} class="primary" on.order={on.order(value)}>"Back to now"</Button>
    </div>
    <PastControls on.order={on.order(value)}/>
  }
  <div class="toolbar bar" role="group" aria-label="Controls">
    <Button
      order={:heat}
      class="heat"
      aria-pressed={meddling.tool == :heat}
      on.order={on.order(value)}
    >
      <Icon name={icons.flame}/>"Heat"
    </Button>
    <Button
      order={:rain}
      class="rain"
      aria-pressed={meddling.tool == :rain}
      on.order={on.order(value)}
    >
      <Icon name={icons.cloud_rain}/>"Rain"
    </Button>
    <ShowerSwitch on.flip={on.order(:showers)}/>
    <Button order={:look_back} on.order={on.order(value)}><Icon name={icons.rewind}/></Button>
    <Button order={:pause} aria-pressed={speed.chosen == :paused} on.order={on.order(value)}>
      <Icon name={icons.pause}/>
    </Button>
    <Button order={:hurry} aria-pressed={speed.chosen == :hurried} on.order={on.order(value)}>
      <Icon name={icons.fast_forward}/>
    </Button>
    <Button order={:new_lake} on.order={on.order(value)}><Icon name={icons.dices}/></Button>
  </div>
}

view ShowerSwitch(on.flip) {
  order = Order.showers

  <label class="showers" data-tip={order.tip} data-tip-keys={order.keys.upper_ascii()}>
    // Without `autocomplete`, a browser may put it back as it was before a reload.
    <input
      type="checkbox"
      role="switch"
      autocomplete="off"
      checked={showers.are_on}
      on.change={on.flip()}
    />
    {order.label}
  </label>
}

view PastControls(on.order: Order) {
  <div class="past">
    <p class="mark-name" role="status">{marks.name_at(survey.all_marks, depth.shown) else ""}</p>
    <div class="bar" role="group" aria-label="The past">
      <Button
        order={:earlier_mark}
        disabled={depth.earlier_mark is none}
        on.order={on.order(value)}
      >
        <Icon name={icons.arrow_up_to_line}/>"Earlier mark"
      </Button>
      <Button order={:watch_again} aria-pressed={rerun_job.is_on} on.order={on.order(value)}>
        <Icon name={icons.play}/>"Watch again"
      </Button>
      <Button order={:later_mark} disabled={depth.later_mark is none} on.order={on.order(value)}>
        <Icon name={icons.arrow_down_to_line}/>"Later mark"
      </Button>
    </div>
  </div>
}

view Button(order: Order, on.order: Order, children: view(), ...button) {
  <button
    aria-label={order.label}
    data-tip={order.tip}
    data-tip-keys={order.keys.upper_ascii()}
    on.click={on.order(order)}
    ...
  >
    children()
  </button>
}

pub view Readings() {
  <dl class="readings">
    <div><dt>"layer"</dt><dd>{depth.shown.with_commas()}</dd></div>
    <div class="gold"><dt>"fewer sides"</dt><dd>{figure(readings.tally?.gold)}</dd></div>
    <div class="quiet"><dt>"six sides"</dt><dd>{figure(readings.tally?.hexagons)}</dd></div>
    <div class="crimson"><dt>"more sides"</dt><dd>{figure(readings.tally?.crimson)}</dd></div>
  </dl>
}

fn figure(count: Int?) -> Text { count?.with_commas() else "–" }

pub view Notice() {
  <p class="notice" role="status">
    if rerun_job.is_on and not rerun_job.is_playing {
      "Getting ready to watch again…"
    } else if readings.tally is none {
      "Bringing back layer {depth.shown.with_commas()}…"
    } else if not readings.is_cliff_ready {
      "Bringing back the rock above…"
    } else if survey.has_cooled and not depth.is_looking_back {
      "The lake has cooled right through."
    }
  </p>
}

pub view Hint() {
  <p class="hint">
    if rerun_job.is_on {
      "This is what happened. Touch the floor to return to now."
    } else if depth.is_looking_back {
      <span>"This is the floor as it was."</span>" Watch again (W), or come down (D)."
    } else if survey.has_cooled {
      "Press the gauge to look back, or pour a new lake."
    } else if not tried.tools.has(:heat) {
      "Drag heat across the floor. Try your initial."
    } else if not tried.tools.has(:rain) {
      "Now sprinkle some rain."
    } else if not tried.has_climbed {
      "Press the gauge, or pull the cliff down, to look back."
    } else if not tried.has_visited_mark and depth.earlier_mark is not none {
      "The gauge marks your meddling. Earlier mark (E) finds it."
    } else {
      "Slide the dashes by their knob to cut elsewhere."
    }
  </p>
}
