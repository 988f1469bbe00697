import ../drawing/colors { Shade }
import ../drawing/words
import ../rules/coverage { Cause }
import ../state/desk
import ../state/outcome
import ./map { Chip }

pub view Summary() {
  tally = outcome.tally

  <dl class="panel summary">
    <Share shade={:on_target} grains={tally.on_target} percent={tally.score()}/>
    <Share shade={:under} grains={tally.too_little} percent={tally.percent(tally.too_little)}/>
    <Share shade={:over} grains={tally.too_much} percent={tally.percent(tally.too_much)}/>
    <div class="causes">
      <dt>"Why it misses"</dt>
      for cause in Cause.all {
        <dd>"{cause.label} " <b>{area_of(tally.caused_by(cause))}</b></dd>
      }
    </div>
    <div id="product">
      <dt>"Product spread"</dt>
      <dd class="figure">{words.kilograms(outcome.spread_kg)}</dd>
      <dd>"{words.kilograms(desk.field.painted_kilograms())} painted"</dd>
    </div>
  </dl>
}

view Share(shade: Shade, grains: Int, percent: F64) {
  <div class="share">
    <dt><Chip color={shade.color()}/>{shade.label}</dt>
    <dd class="figure">{words.percent(percent)}</dd>
    <dd>{area_of(grains)}</dd>
  </div>
}

fn area_of(grains: Int) -> Text { words.hectares(coverage.hectares(grains)) }
