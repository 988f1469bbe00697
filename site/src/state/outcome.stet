// What comes of driving the open job.
import ../drawing/colors
import ../rules/coverage
import ../rules/loads { Leg }
import ../rules/order { Order }
import ../rules/run { Run }
import ./desk

pub live driven = Run(desk.field, desk.spreader, desk.bearing)
pub live tally = coverage.tally_field(@driven, desk.tolerance)
pub live scale_top = colors.scale_top(desk.field.highest_rate())
pub live spread_kg = @driven.kilograms()
pub live ordered = Order(@spread_kg, desk.current.terms)

// There's no plan if the hopper can't last from one chance to refill to the next.
pub live plan = @driven.plan(desk.refill_at)

// Why no loads are planned. The leg is the one that needs the largest hopper.
pub type Trouble = no_passes | hopper_too_small(leg: Leg, either_end_works: Bool)

pub live trouble: Trouble? = find_trouble()

fn find_trouble() -> Trouble? {
  if @driven.passes.is_empty() { return :no_passes }
  if @plan is not none { return none }
  leg = loads.tightest(@driven.pass_grams(), desk.refill_at) else panic("there are passes")
  :hopper_too_small(leg, @driven.plan(:either_end) is not none)
}
