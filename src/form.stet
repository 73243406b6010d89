// The list in which the numbers are entered. This is where their ranges are checked.
import ./barn { BaleWeight }
import ./numbers { Bales, Days, Feet, Goats, Numbers, TenthsPerGoat }
import ./plants { GrowthRate, Plant, RecoveryDays }
import ./words { Pounds, pounds }

pub type Field =
  | growth(Plant)
  | recovery(Plant)
  | goats
  | appetite_per_goat
  | bale_limit
  | bale_weight
  | square_side
  | days_between_moves
  | days_of_feed
  | days_of_rest

pub const fields: List<Field> = [
  :growth(:grass),
  :growth(:clover),
  :growth(:bramble),
  :recovery(:grass),
  :recovery(:clover),
  :recovery(:bramble),
  :goats,
  :appetite_per_goat,
  :bale_limit,
  :bale_weight,
  :square_side,
  :days_between_moves,
  :days_of_feed,
  :days_of_rest,
]

pub data Wording { title: Text, unit: Text, range: Text, hint: Text }

pub fn Field.wording(self, numbers: Numbers) -> Wording {
  match self {
    :growth(plant) => Wording {
      title: "{plant.title} grows",
      unit: "lb an acre a day",
      range: "0 to 999",
      hint: "Dry weight, for a rested, pure stand in the spring flush. Try 15 to 60.",
    }
    :recovery(plant) => Wording {
      title: "{plant.title} roots recover in",
      unit: "days",
      range: "1 to 999",
      hint: "Bitten again sooner, it loses ground. A new number waits for its next bite.",
    }
    :goats => Wording {
      title: "The herd has",
      unit: "goats",
      range: "1 to 999",
      hint: "They stay together, as one herd.",
    }
    :appetite_per_goat => Wording {
      title: "Each goat eats",
      unit: "lb a day",
      range: "0.1 to 99.9",
      hint: "Dry weight, which is roughly 3% to 4% of what the goat weighs.",
    }
    :bale_limit => Wording {
      title: "Buy hay up to",
      unit: "bales of {numbers.bale_weight} lb",
      range: "0 to 999",
      hint: "Bales are bought as they're needed. Past this many, the goats go short.",
    }
    :bale_weight => Wording {
      title: "A bale weighs",
      unit: "lb",
      range: "10 to 999",
      hint: "A new weight starts with the next bale. Those already bought keep theirs.",
    }
    :square_side => Wording {
      title: "A square of the map is",
      unit: "feet across",
      range: "10 to 999",
      hint: "Change this until the sketch has as many acres as your land.",
    }
    :days_between_moves => Wording {
      title: "Move the goats every",
      unit: "days (0 is off)",
      range: "0 to 999",
      hint: "They're led by gates to the next stop that's ready, in order of letter.",
    }
    :days_of_feed => Wording {
      title: "Or when feed is under",
      unit: "days (the feed number, 0 is off)",
      range: "0 to 999",
      hint: "They leave a stop that has less feed, and only go to one that has this much.",
    }
    :days_of_rest => Wording {
      title: "Only to a stop rested",
      unit: "days (the rest number, 0 is off)",
      range: "0 to 999",
      hint: "A move that's due waits for this much rest, or a stop that's not yet grazed.",
    }
  }
}

pub fn Field.value(self, numbers: Numbers) -> Size {
  match self {
    :growth(plant) => numbers.habits[Int(plant)].growth
    :recovery(plant) => numbers.habits[Int(plant)].recovery
    :goats => numbers.goats
    :appetite_per_goat => numbers.tenths_per_goat
    :bale_limit => numbers.bale_limit
    :bale_weight => numbers.bale_weight
    :square_side => numbers.square_side
    :days_between_moves => numbers.days_between_moves
    :days_of_feed => numbers.days_of_feed
    :days_of_rest => numbers.days_of_rest
  }
}

// Returns none if the value is out of range.
pub fn Field.with_value(self, take numbers: Numbers, value: Int) -> Numbers? {
  match self {
    :growth(plant) => numbers.habits[Int(plant)].growth = try GrowthRate.of(value)
    :recovery(plant) => numbers.habits[Int(plant)].recovery = try RecoveryDays.of(value)
    :goats => numbers.goats = try Goats.of(value)
    :appetite_per_goat => numbers.tenths_per_goat = try TenthsPerGoat.of(value)
    :bale_limit => numbers.bale_limit = try Bales.of(value)
    :bale_weight => numbers.bale_weight = try BaleWeight.of(value)
    :square_side => numbers.square_side = try Feet.of(value)
    :days_between_moves => numbers.days_between_moves = try Days.of(value)
    :days_of_feed => numbers.days_of_feed = try Days.of(value)
    :days_of_rest => numbers.days_of_rest = try Days.of(value)
  }

  numbers
}

pub fn Field.format(self, value: Size) -> Text {
  if self is :appetite_per_goat { pounds(Pounds.units(value)) } else { "{value}" }
}

type Whole = Decimal(0)

// An appetite is typed in pounds and kept in tenths, and the rest are whole numbers. Any further
// decimal places have to be zeros.
pub fn Field.parse(self, typed: Str) -> Int? {
  // `read` by itself would take -0, 1e2 and a point with no digit after it.
  if typed.ends_with(".") or typed.bytes.any(byte => byte is not '0'..='9' | '.') { return none }
  if self is :appetite_per_goat { Pounds.read(typed)?.units } else { Whole.read(typed)?.units }
}

test "each field takes just the range that it states, and changes no other" {
  field = fields[each(0..fields.size)]
  range = field.wording(Numbers {}).range
  [low, high] = range.split_text(" to ").filter_map(end => field.parse(end))[..]
    else panic("a range has two ends")
  expect field.with_value(Numbers {}, each(low - 1, high + 1)) is none

  value = each(low, high)
  changed = field.with_value(Numbers {}, value) else panic("it was refused")
  for other in fields {
    expect other.value(changed) == if other == field { value } else { other.value(Numbers {}) }
  }

  expect field.parse(field.format(value)) == value
}

expect ["4", "4.5", ".5", "4.55", "4.", ".."].map(typed => Field.appetite_per_goat.parse(typed))
  == [40, 45, 5, none, none, none]

type Zeros = Int where 1 <= it <= 40

test "in any field, a decimal may end in zeros but in no other digit" (value: u16, zeros: Zeros) {
  for field in fields {
    shortest = if field is :appetite_per_goat { "{value / 10}.{value % 10}" } else { "{value}." }
    typed = shortest + "0".repeat(zeros)
    expect field.parse(typed) == Int(value)
    expect field.parse("{typed}1") is none and field.parse("{typed}.0") is none
  }
}
