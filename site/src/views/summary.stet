import ../drawing/colors { Shade }
import ../rules/coverage { Cause }
import ../state/desk
import ../state/outcome
import ./map { Chip }
import ./words

pub view Summary() {
  tally = outcome.tally

  <dl class="panel summary">
    <Share shade={:on_target} spots={tally.on_target}/>
    <Share shade={:under} spots={tally.too_little}/>
    <Share shade={:over} spots={tally.too_much}/>
    <div class="causes">
      <dt>"Why it misses"</dt>
      for cause in Cause.all {
        <dd>"{cause.label} " <b>{area_of(tally.caused_by(cause))}</b></dd>
      }
    </div>
    <div id="product">
      <dt>"Product spread"</dt>
      <dd class="figure">{words.kilograms(outcome.spread_kg)}</dd>
      <dd>"{words.kilograms(desk.field.painted_kilograms())} painted"</dd>
    </div>
  </dl>
}

view Share(shade: Shade, spots: Int) {
  <div class="share">
    <dt><Chip color={shade.color()}/>{shade.label}</dt>
    <dd class="figure">{words.percent(outcome.tally.percent(spots))}</dd>
    <dd>{area_of(spots)}</dd>
  </div>
}

fn area_of(spots: Int) -> Text { words.hectares(coverage.hectares(desk.field, spots)) }
