// What the driver would see at a moment of the job, and the spreader itself on the map.
import icons { Icon }
import ../drawing/colors
import ../drawing/route
import ../drawing/shapes
import ../drawing/words
import ../rules/metering { Stretch, grams_per_kg }
import ../rules/progress { Progress }
import ../state/desk
import ../state/driving
import ../state/outcome
import ./map { Chip }
import ./profile { Profile }

live pass_index = driving.now?.pass_index
live lanes = @pass_index.map(index => progress.from_the_cab(outcome.driven, index)) else []

// Every gate is shut once the last pass is over.
live gates = @lanes.map(lane => lane.get(driving.now?.steps_done else 0) else Stretch.shut)

pub view Cab() {
  now = driving.now else return

  <section class="panel cab" aria-label="In the cab">
    <div class="transport">
      <button class="primary small" on.click={driving.start_or_pause()}>
        if driving.is_moving {
          <Icon name={icons.pause}/>"Pause"
        } else {
          <Icon name={icons.play}/>"Drive it"
        }
      </button>
      <input
        type="range"
        aria-label="Progress"
        min="0"
        max={driving.whole_way}
        value={driving.way_done}
        on.input={driving.go_to(value)}
      />
      <span id="pass">"Pass {now.pass_index + 1} of {outcome.driven.passes.size}"</span>
      <HopperGauge now={now}/>
    </div>
    <div class="gates" role="group" aria-label="Sections, from the driver's left">
      <span class="note">"Sections"</span>
      for index, gate in @gates key index {
        <button
          class="plain gate"
          aria-pressed={index == driving.section}
          data-tip="Chart section {index + 1}"
          on.click={driving.choose_section(index)}
        >
          if gate == :shut {
            <span class="color-chip hatched"></span>"Off"
          } else {
            <Chip color={colors.of_rate(gate.given() / grams_per_kg, outcome.scale_top)}/>
            {words.dose(gate.given())}
          }
        </button>
      }
    </div>
    <Profile lane={@lanes[driving.section]} section={driving.section} steps_done={now.steps_done}/>
  </section>
}

view HopperGauge(now: Progress) {
  plan = outcome.plan else return
  left = now.grams_in_hopper(outcome.driven, plan) / grams_per_kg

  <span class="hopper">
    "Hopper"
    <span class="bar"><span style.width="{F64(left) * 100.0 / F64(plan.hopper_kg)}%"></span></span>
    <b>{words.kilograms(left)}</b>
  </span>
}

// While the spreader moves, bare soil hides the ground that it hasn't reached.
pub view BareSoil() {
  live crop = shapes.crop_area(desk.field)

  if driving.is_moving and driving.now is some(now) {
    <clipPath id="crop"><path d={@crop}/></clipPath>
    <path
      class="bare-soil"
      d={route.still_to_drive(outcome.driven, now)}
      stroke-width={route.swath_meters(outcome.driven) * 1.02}
    />
  }
}

pub view Machine() {
  now = driving.now else return
  pass = outcome.driven.passes[now.pass_index]
  point = route.position(outcome.driven, pass, now.steps_done)
  (width, scale) = (route.swath_meters(outcome.driven), shapes.marker_scale(desk.field))
  section = width / F64(@gates.size)

  <g
    class="machine"
    transform="translate({point.x} {point.y}) rotate({route.bearing(outcome.driven, pass)})"
  >
    for index, gate in @gates key index {
      <rect
        class="section"
        class.shut={gate == :shut}
        x={F64(index) * section - width / 2.0}
        width={section}
        height={4.0 * scale}
      />
    }
    <g transform="scale({scale})">
      <rect class="wheels" x="-6" y="-7" width="12" height="6" rx="1.5"/>
      <rect class="wheels" x="-5" y="-15" width="10" height="4" rx="1.5"/>
      <rect class="body" x="-3.5" y="-17" width="7" height="17" rx="2"/>
    </g>
  </g>
}
