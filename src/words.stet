// How amounts are written.
import ./plants { acre }

// Feed is kept in bites, and shown in these. `ration` turns the one into the other.
pub type Pounds = Decimal(1)

pub fn pounds(amount: Pounds) -> Text { amount.text().with_commas() }

pub fn acres(area: Size) -> Text {
  (F64(area) / F64(acre)).to_fixed(if area < 99 * acre { 2 } else { 0 })
}

expect pounds(0.7) == "0.7" and pounds(12_600) == "12,600.0"
expect acres(acre / 4) == "0.25" and acres(2000 * acre) == "2000"
