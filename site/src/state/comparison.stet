// The trials of other directions, which run in a worker so that painting stays smooth.
import worker
import ../rules/directions { Trial }
import ./desk
import ./outcome

var regular_trials: List<Trial>? = none
pub var is_stale = true

// The direction that's in use is always listed, even if it lies between the regular ones.
pub live trials: List<Trial>? = @regular_trials.map(regular => {
  if desk.bearing % directions.degrees_apart == 0 { return regular }
  (regular + [Trial(outcome.driven, desk.tolerance, desk.refill_at)]).sorted_by(
    trial => trial.bearing
  )
})

pub live best: Trial? = if @is_stale { none } else { directions.best(@trials else []) }

task compare {
  restart on desk.field, desk.spreader, desk.tolerance, desk.refill_at

  @is_stale = true

  // One change is often followed by another.
  await sleep(250ms)
  (field, spreader, tolerance) = (desk.field, desk.spreader, desk.tolerance)
  refill_at = desk.refill_at
  found = await worker.run(() => directions.try_all(field, spreader, tolerance, refill_at))
  @regular_trials = found else directions.try_all(field, spreader, tolerance, refill_at)
  @is_stale = false
}
