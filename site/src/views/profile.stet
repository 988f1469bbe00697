// A chart of one section along one pass: the rate that the map asks of it, and what it gives.
import ../rules/metering { Stretch, grams_per_kg }
import ../state/outcome

pub view Profile(lane: List<Stretch>, section: Int, steps_done: Int) {
  top = outcome.scale_top
  meters = lane.size * outcome.driven.layout.step_mm / 1000

  <figure class="profile">
    <div class="axis"><span>"{top}"</span><span>"kg/ha"</span><span>"0"</span></div>
    <svg
      viewBox="0 0 {lane.size} {top}"
      preserveAspectRatio="none"
      role="img"
      aria-label="Rates along the pass"
    >
      <Curves lane={lane} top={top}/>
      <line x1={steps_done} x2={steps_done} y1="0" y2={top}/>
    </svg>
    <figcaption>
      <span>"Section {section + 1}, along this pass's {meters} m"</span>
      <span class="key-wanted">"Asked for"</span>
      <span class="key-given">"Put down"</span>
    </figcaption>
  </figure>
}

view Curves(lane: List<Stretch>, top: Int) {
  <path class="wanted" d={wanted_area(lane, top)}/>
  <path class="given" d={given_line(lane, top)}/>
}

fn wanted_area(lane: [Stretch], top: Int) -> Text {
  var path = "M0 {top}"
  for step, stretch in lane {
    dose = if stretch is :open(wanted, _) { wanted } else { 0 }
    path.add("V{top - dose / grams_per_kg}H{step + 1}")
  }

  path + "V{top}z"
}

fn given_line(lane: [Stretch], top: Int) -> Text {
  points = List.filled_by(lane.size, step => "{step}.5 {top - lane[step].given() / grams_per_kg}")
  "M" + points.join("L")
}
