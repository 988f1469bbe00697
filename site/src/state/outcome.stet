// What comes of driving the open job.
import ../drawing/colors
import ../rules/coverage
import ../rules/loads
import ../rules/run { Run }
import ./desk

pub live driven = Run(desk.field, desk.spreader, desk.bearing)
pub live tally = coverage.tally_field(@driven, desk.tolerance)
pub live scale_top = colors.scale_top(desk.field.highest_rate())
pub live spread_kg = loads.total_kilograms(@driven.pass_grams())
