// How amounts are written.
import ./plants { acre, bites_per_pound }

// A bite is a tenth of a pound, so nothing is rounded and the figures on the screen add up.
pub fn pounds(bites: Size) -> Text {
  "{(bites / bites_per_pound).with_commas()}.{bites % bites_per_pound}"
}

pub fn acres(area: Size) -> Text {
  (F64(area) / F64(acre)).to_fixed(if area < 99 * acre { 2 } else { 0 })
}

expect pounds(7) == "0.7" and pounds(126_000) == "12,600.0"
expect acres(acre / 4) == "0.25" and acres(2000 * acre) == "2000"
