// What comes of driving the open job.
import ../drawing/colors
import ../rules/coverage
import ../rules/loads { Load }
import ../rules/order { Order }
import ../rules/run { Run }
import ./desk

pub live driven = Run(desk.field, desk.spreader, desk.bearing)
pub live tally = coverage.tally_field(@driven, desk.tolerance)
pub live scale_top = colors.scale_top(desk.field.highest_rate())
pub live spread_kg = @driven.kilograms()
pub live ordered = Order(@spread_kg, desk.current.terms)

// There's no plan if a pass needs more than the hopper holds.
pub live plan = @driven.plan(:either_end)
pub live hopper_loads: List<Load> = @plan?.loads else []
