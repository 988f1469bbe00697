// How much to order from the supplier.
import json { Json }

pub type Reais = Decimal(2)
pub type BagSize = Int where 1 <= it <= 50_000, "Enter whole kilograms, from 1 to 50,000."
pub type Reserve = Int where 0 <= it <= 100, "Enter a whole number from 0 to 100."
pub type Price = Reais where 0 <= it <= 1_000_000, "Enter a price from 0 to 1,000,000."

pub data Terms {
  bag_kg: BagSize = 1000,
  reserve_percent: Reserve = 2,
  price_per_tonne: Price = 2600,
}

pub Terms is Json

pub data Order { bags: Int, kilograms: Int, cost: Reais }

pub fn Order.new(spread_kg: Int, terms: Terms) -> Order {
  spec needed = spread_kg * (100 + terms.reserve_percent)
  claim result.kilograms == result.bags * terms.bag_kg

  // The order covers the job and its reserve, and one bag fewer wouldn't.
  claim (result.kilograms - terms.bag_kg) * 100 < needed <= result.kilograms * 100

  bags = (spread_kg * (100 + terms.reserve_percent)).ceil_div(terms.bag_kg * 100)
  kilograms = bags * terms.bag_kg
  Order { bags, kilograms, cost: (terms.price_per_tonne * kilograms).div(1000, :half_up) }
}
