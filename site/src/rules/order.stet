// How much to order from the supplier.
import json { Json }
import ./limits

pub type Reais = Decimal(2)
pub type BagSize = Int where limits.bag.least <= it <= limits.bag.most
pub type Reserve = Int where limits.reserve.least <= it <= limits.reserve.most
pub type Price = Reais where limits.price.least <= it.units <= limits.price.most

pub data Terms {
  bag_kg: BagSize = 1000,
  reserve_percent: Reserve = 2,
  price_per_tonne: Price = 2600,
}

pub Terms is Json

pub data Order { bags: Int, kilograms: Int, cost: Reais }

pub fn Order.new(spread_kg: Int, terms: Terms) -> Order {
  spec needed = spread_kg * (100 + terms.reserve_percent)
  claim result.kilograms == result.bags * terms.bag_kg

  // The order covers the job and its reserve, and one bag fewer wouldn't.
  claim (result.kilograms - terms.bag_kg) * 100 < needed <= result.kilograms * 100

  bags = (spread_kg * (100 + terms.reserve_percent)).ceil_div(terms.bag_kg * 100)
  kilograms = bags * terms.bag_kg
  Order { bags, kilograms, cost: (terms.price_per_tonne * kilograms).div(1000, :half_up) }
}
