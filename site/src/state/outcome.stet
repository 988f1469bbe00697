// What comes of driving the open job.
import ../drawing/colors
import ../rules/coverage
import ../rules/loads { Load, Plan }
import ../rules/order { Order }
import ../rules/run { Run }
import ./desk

pub live driven = Run(desk.field, desk.spreader, desk.bearing)
pub live tally = coverage.tally_field(@driven, desk.tolerance)
pub live scale_top = colors.scale_top(desk.field.highest_rate())
pub live spread_kg = loads.total_kilograms(@driven.pass_grams())
pub live ordered = Order(@spread_kg, desk.current.terms)

// There's no plan if a pass needs more than the hopper holds.
pub live plan: Plan? = Plan(@driven.pass_grams(), desk.spreader.hopper_kg) catch _ { none }
pub live hopper_loads: List<Load> = @plan?.loads else []
