// Everything that the agronomist enters. All that the page shows is worked out from this.
import json { Json }
import ./coverage { Tolerance }
import ./field { Field }
import ./geometry { Bearing }
import ./loads { RefillAt }
import ./order { Terms }
import ./soil { Guide, Sample }
import ./spreader { Spreader }

pub data Job {
  name: Text,
  field: Field,
  product: Text = "Potash (KCl)",
  samples: List<Sample> = [],
  guide: Guide = Guide {},
  spreader: Spreader = Spreader {},
  bearing: Bearing = 0,
  refill_at: RefillAt = :either_end,
  tolerance: Tolerance = 10,
  terms: Terms = Terms {},
}

pub Job is Json

// Reads a saved job, or gives none if it's damaged.
pub fn read(text: Str) -> Job? {
  saved = try json.try_decode<Job>(text)
  numbers = Set.of(saved.samples.map(sample => sample.number))
  if numbers.size == saved.samples.size { saved } else { none }
}
