// What to order from the supplier, and the terms that it's worked out from.
import ../drawing/words
import ../rules/limits
import ../rules/order { Reais }
import ../state/desk
import ../state/outcome
import ./entry { Entry }

pub view OrderSheet() {
  (terms, ordered) = (desk.current.terms, outcome.ordered)

  <section class="panel" id="order" aria-labelledby="order-title">
    <header>
      <h2 id="order-title">"Order"</h2><span class="note">{desk.current.product}</span>
    </header>
    <p class="order-line">
      <strong>{words.kilograms(ordered.kilograms)}</strong>
      <span>"{ordered.bags.with_noun("bag", "bags")}"</span>
      <span>"{words.kilograms(ordered.kilograms - outcome.spread_kg)} to spare"</span>
      <b>{words.reais(ordered.cost)}</b>
    </p>
    <div class="entries">
      <Entry
        label="Bag size"
        unit="kg"
        hint="Enter 1 to buy in bulk"
        limits={limits.bag}
        amount={terms.bag_kg}
        on.change={desk.change(job => job.terms.bag_kg = value)}
      />
      <Entry
        label="Reserve"
        unit="%"
        hint="Extra, for spills and calibration"
        limits={limits.reserve}
        amount={terms.reserve_percent}
        on.change={desk.change(job => job.terms.reserve_percent = value)}
      />
      <Entry
        label="Price"
        unit="R$/t"
        limits={limits.price}
        amount={terms.price_per_tonne.units}
        on.change={desk.change(job => job.terms.price_per_tonne = Reais.units(value))}
      />
    </div>
  </section>
}
