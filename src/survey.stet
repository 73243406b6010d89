// Adds up the plants on a paddock, or on the whole farm.
import ./grid { Square }
import ./pasture { Patches }
import ./plants { Patch, Plant, plant_count }

// The ground under each plant, and then the bare ground.
pub data Cover { grounds: [Size; plant_count + 1] }

pub spec fn is_cover_of(cover: Cover, patches: [Patch]) -> Bool {
  cover.grounds[plant_count] == patches.sum(patch => patch.bare) and every index in 0..plant_count {
    cover.grounds[index] == patches.sum(patch => patch.stands[index].ground)
  }
}

pub fn Cover.of(patches: [Patch]) -> Cover {
  claim is_cover_of(result, patches)

  var grounds: [Size; plant_count + 1] = [0; plant_count + 1]
  for patch in patches {
    for index, stand in patch.stands { grounds[index] += stand.ground }
    grounds[plant_count] += patch.bare
  }

  Cover { grounds }
}

pub fn Cover.area(self) -> Size { @grounds.sum() }

// Divides the width of a bar in the same proportions. Rounding the running total makes the parts
// add up, but lets one plant's gain narrow another's part, so figures come from `percents`.
pub fn Cover.bar_widths(self, whole: Size) -> List<Size> {
  require @area() > 0

  var widths = List<Size>(), covered = 0
  for ground in @grounds {
    covered += ground
    widths.push((covered * whole + @area() / 2) / @area() - widths.sum())
  }

  widths
}

// The figures that are shown for each plant, and then for the bare ground. They needn't add up to
// 100.
pub fn Cover.percents(self) -> List<Size> {
  require @area() > 0
  claim result.size == @grounds.size

  // Each is the nearest whole number, and a half goes up.
  claim every index in 0..@grounds.size {
    (2 * result[index] - 1) * @area() <= 200 * @grounds[index] < (2 * result[index] + 1) * @area()
  }

  area = @area()
  @grounds.map(ground => (200 * ground + area) / (2 * area))
}

// A plant that has kept its ground is never shown with less, whatever the others have done.
pub proof fn no_loss_is_shown(spring: Cover, now: Cover, plant: Plant) {
  require spring.area() > 0,
    now.area() == spring.area(),
    now.grounds[Int(plant)] >= spring.grounds[Int(plant)]
  claim if spring.percents() returns before and now.percents() returns after {
    after[Int(plant)] >= before[Int(plant)]
  }
}

pub fn patches_in(patches: Patches, squares: [Square]) -> List<Patch> {
  squares.map(square => patches[square])
}

// The feed on those squares, in bites: all that could be bitten there, of the three plants
// together. The list of paddocks and the routine both go by this.
pub fn total_feed(patches: Patches, squares: [Square]) -> Size {
  Plant.all.sum(plant => bites_of(patches, squares, plant))
}

pub fn bites_of(patches: Patches, squares: [Square], plant: Plant) -> Size {
  squares.sum(square => patches[square].stand(plant).bites())
}

// The days until the last of this plant's roots have recovered.
pub fn days_to_recover(patches: [Patch], plant: Plant) -> Size {
  patches.map(patch => patch.stand(plant).days_to_recover).max() else 0
}

test "a bar's parts fill it, and each is within one mark of the truth" (a: u32, b: u32, c: u32) {
  whole = each(9, 44)  // These are the bars of the list of paddocks and of the record's chart.
  cover = Cover { grounds: [Size(a), Size(b), Size(c), 1] }
  expect cover.bar_widths(whole).sum() == whole
  for index, width in cover.bar_widths(whole) {
    expect (width * cover.area() - cover.grounds[index] * whole).abs() < cover.area()
  }
}

expect Cover { grounds: [1, 3, 5, 191] }.percents() == [1, 2, 3, 96]
