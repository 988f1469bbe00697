// How the page writes its figures.
import ../rules/soil { Reading }

pub fn kilograms(amount: Int) -> Text { "{amount.with_commas()} kg" }

pub fn hectares(area: F64) -> Text { "{area.to_fixed(2)} ha" }

pub fn percent(share: F64) -> Text { "{share.to_fixed(1)}%" }

pub fn reading(value: Reading) -> Text { "{value}".replace(".0", "") }
