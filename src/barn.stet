// Hay, which is bought a bale at a time as it's needed.
import ./plants { bites_per_pound }

// In pounds.
pub type BaleWeight = Int where 10 <= it <= 999

pub const standard_weight: BaleWeight = 50

pub type Barn {
  // What each bale weighed, in the order that they were bought.
  pub readonly bales: List<BaleWeight> = [],
  pub readonly bites_fed: Size = 0,
}
  // No hay is fed that wasn't bought.
  claim @bites_fed <= @bales.sum() * bites_per_pound
  // No bale is bought until those before it have run out, and they need more.
  claim if @bales.last() is some(opened) { (@bales.sum() - opened) * bites_per_pound < @bites_fed }

pub fn Barn.new() -> Barn { Barn {} }

pub fn Barn.bites_left(self) -> Size { @bales.sum() * bites_per_pound - @bites_fed }

// The earlier bales still weigh what they did, and each new one has that weight.
pub spec fn has_bought_only(before: Barn, after: Barn, weight: BaleWeight) -> Bool {
  before.bales.is_prefix_of(after.bales)
    and every at in before.bales.size..after.bales.size { after.bales[at] == weight }
}

// Returns how much of the hunger was met.
pub fn Barn.feed(edit self, hunger: Size, bale_limit: Size, weight: BaleWeight) -> Size {
  claim result <= hunger and @bites_fed == old @bites_fed + result
  claim old @bales.size <= @bales.size <= max(old @bales.size, bale_limit)
  claim has_bought_only(old self, self, weight)
  claim if result < hunger { @bites_left() == 0 and @bales.size >= bale_limit }

  var on_hand = @bites_left()
  while on_hand < hunger and @bales.size < bale_limit {
    invariant on_hand == @bales.sum() * bites_per_pound - @bites_fed
    invariant if @bales.last() is some(opened) {
      on_hand - opened * bites_per_pound < min(hunger, on_hand)
    }

    @bales.push(weight)
    on_hand += weight * bites_per_pound
  }

  fed = min(hunger, on_hand)
  @bites_fed += fed
  fed
}

test "bales are bought as they're needed, up to the limit" {
  var barn = Barn.new()
  expect barn.feed(0, 3, 50) == 0 and barn.bales.size == 0
  expect barn.feed(50_000, 3, 50) == 50_000 and barn.bales.size == 1
  expect barn.feed(1, 3, 50) == 1 and barn.bales.size == 2
  expect barn.feed(200_000, 3, 50) == 99_999 and barn.bales.size == 3
}

test "an opened bale is finished, even after the limit is lowered" {
  var barn = Barn.new()
  _ = barn.feed(10_000, 5, 50)
  expect barn.feed(100_000, 0, 50) == 40_000 and barn.bales.size == 1
}

test "a bale keeps its weight, and the limit counts bales of any weight" {
  var barn = Barn.new()
  _ = barn.feed(100_000, 3, 800)
  expect barn.feed(700_000, 3, 10) == 700_000 and barn.bales == [800]
  expect barn.feed(1, 3, 10) == 1 and barn.bales == [800, 10]
  expect barn.feed(100_000, 3, 40) == 49_999 and barn.bales == [800, 10, 40]
}
