// Hay, which is bought a bale at a time as it's needed.
import ./plants { bites_per_pound }

pub const pounds_per_bale = 50
pub const bites_per_bale = pounds_per_bale * bites_per_pound

pub type Barn { pub readonly bales_bought: Size = 0, pub readonly bites_fed: Size = 0 }
  // No hay is fed that wasn't bought, and no bale is bought until the last one has run out.
  claim 0 <= @bales_bought * bites_per_bale - @bites_fed < bites_per_bale

pub fn Barn.new() -> Barn { Barn {} }

pub fn Barn.bites_left(self) -> Size { @bales_bought * bites_per_bale - @bites_fed }

// Returns how much of the hunger was met.
pub fn Barn.feed(edit self, hunger: Size, bale_limit: Size) -> Size {
  claim result <= hunger and @bites_fed == old @bites_fed + result
  claim old @bales_bought <= @bales_bought <= max(old @bales_bought, bale_limit)
  claim if result < hunger { @bites_left() == 0 and @bales_bought >= bale_limit }

  fed = min(hunger, max(@bales_bought, bale_limit) * bites_per_bale - @bites_fed)
  @bites_fed += fed
  @bales_bought = @bites_fed.ceil_div(bites_per_bale)
  fed
}

test "bales are bought as they're needed, up to the limit" {
  var barn = Barn.new()
  expect barn.feed(0, 3) == 0 and barn.bales_bought == 0
  expect barn.feed(50_000, 3) == 50_000 and barn.bales_bought == 1
  expect barn.feed(1, 3) == 1 and barn.bales_bought == 2
  expect barn.feed(200_000, 3) == 99_999 and barn.bales_bought == 3
}

test "an opened bale is finished, even after the limit is lowered" {
  var barn = Barn.new()
  _ = barn.feed(10_000, 5)
  expect barn.feed(100_000, 0) == 40_000 and barn.bales_bought == 1
}
