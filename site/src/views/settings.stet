import icons { Icon }
import ../rules/limits
import ../rules/spreader { Tenths }
import ../state/desk
import ./entry { Entry }

pub view Settings() {
  machine = desk.spreader

  <section class="panel settings" aria-labelledby="spreader-title">
    <h2 id="spreader-title"><Icon name={icons.tractor}/>"Spreader"</h2>
    <Entry
      label="Width"
      unit="m"
      hint="The distance from one pass to the next"
      limits={limits.width}
      amount={machine.width_meters.units}
      on.change={desk.change(job => job.spreader.width_meters = Tenths.units(value))}
    />
    <Entry
      label="Sections"
      unit="× {(F64(machine.width_mm()) / F64(machine.sections * 1000)).to_fixed(1)} m"
      hint="Each section has its own rate and its own shutoff"
      limits={limits.sections}
      amount={machine.sections}
      on.change={desk.change(job => job.spreader.sections = value)}
    />
    <Entry
      label="Hopper"
      unit="kg"
      hint="How much of this product a full hopper holds"
      limits={limits.hopper}
      amount={machine.hopper_kg}
      on.change={desk.change(job => job.spreader.hopper_kg = value)}
    />
    <Entry
      label="Rate change"
      unit="kg/ha per s"
      hint="A change of 100 kg/ha takes {machine.meters_to_change(100).to_fixed(0)} m at this speed"
      limits={limits.rate_change}
      amount={machine.rate_change}
      on.change={desk.change(job => job.spreader.rate_change = value)}
    />
    <Entry
      label="Speed"
      unit="km/h"
      hint="Driving slower fits a change of rate into less ground"
      limits={limits.speed}
      amount={machine.speed_kmh}
      on.change={desk.change(job => job.spreader.speed_kmh = value)}
    />
    <Entry
      label="Look-ahead"
      unit="s"
      hint="How early the controller starts on the next rate"
      limits={limits.look_ahead}
      amount={machine.look_ahead_seconds}
      on.change={desk.change(job => job.spreader.look_ahead_seconds = value)}
    />
    <Entry
      label="Direction"
      unit="° from N"
      hint="The first pass's bearing: 0 is north, and 90 is east"
      limits={limits.bearing}
      amount={desk.bearing}
      on.change={desk.change(job => job.bearing = value)}
    />
    <Entry
      label="Tolerance"
      unit="± %"
      hint="How far from its painted rate ground can be and still be on target"
      limits={limits.tolerance}
      amount={desk.tolerance}
      on.change={desk.change(job => job.tolerance = value)}
    />
  </section>
}
