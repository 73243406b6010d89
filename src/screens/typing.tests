// The Numbers page: its fields, and how a number is typed, entered or refused.
import extra/term_ui as ui
import ../form { Field, fields }
import ../numbers { Numbers }
import ../plain { squeezed_lines }
import ../plants { Plant }
import ./driver {
  app_after, back_tab, down, down_to, left, play, render, right, screen_after, with_bales,
  with_number,
}

test "every number fits the screen, with its hint and the keys" {
  selected = fields[each(0..fields.size)]
  lines = screen_after(back_tab + down_to(selected)).lines().map(line => Text(line.trim()))
  for field in fields {
    wording = field.wording(Numbers {})
    expect lines.any(line => line.starts_with(wording.title) and line.ends_with(wording.unit))
  }

  expect lines.has(selected.wording(Numbers {}).hint) and lines[23].ends_with("q quit")
}

test "each recovery's hint says that a new number waits for the next bite" {
  expect screen_after(back_tab + down_to(:recovery(each(Plant.all))))
    .contains("Bitten again sooner, it loses ground. A new number waits for its next bite.")
}

test "the weight of a bale is just below the limit, which speaks of it" {
  (keys, weight) = each(("", 50), (with_bales(40), 40))
  lines = squeezed_lines(screen_after(keys + back_tab))
  at = lines.find("Buy hay up to 150 bales of {weight} lb") else panic("the limit isn't shown")
  expect lines[at + 1] == "A bale weighs {weight} lb"
}

test "the size of a square sets the acreage, until the season begins" {
  expect screen_after("{back_tab}{down_to(:square_side)}90\r").contains("16.92 acres")
  expect screen_after(".{back_tab}{down_to(:square_side)}90\r")
    .contains("only change before a season")
}

test "the feed and rest numbers are whole days up to 999" {
  (app, screen) =
    play(back_tab + down_to(each(Field.days_of_feed, Field.days_of_rest)) + each("1000\r", "1.5\r"))
  expect app.farm.numbers == Numbers {}
  expect screen.contains("That needs a number from 0 to 999, in steps of 1.")
}

test "a bale weighs whole pounds, from 10 to 999" {
  to_weight = down_to(:bale_weight)
  expect numbers_after("{to_weight}40.0\r") == Numbers { bale_weight: 40 }
  expect numbers_after("{to_weight}10\r{left}") == Numbers { bale_weight: 10 }
  expect numbers_after("{to_weight}{right}") == Numbers { bale_weight: 51 }

  (app, screen) = play("{back_tab}{to_weight}{each("9", "1000", "40.5")}\r")
  expect app.farm.numbers == Numbers {}
  expect screen.contains("That needs a number from 10 to 999, in steps of 1.")
}

fn numbers_after(keys: Str) -> Numbers { app_after(back_tab + keys).farm.numbers }

test "a number is entered by Enter, by an arrow or by leaving the page" {
  expect numbers_after(
    each("25\r", "25{down}", "25\t", "26{left}", "24{right}", "29\x7f5\r")
  ).habits[0].growth == 25
  expect numbers_after("{down_to(:days_between_moves)}5\r") == Numbers { days_between_moves: 5 }
  expect screen_after("{with_number(:appetite_per_goat, "3.5")}.").contains("42.0 lb = ")
}

test "Esc drops what was typed" {
  var app = app_after("{back_tab}25"), session = ui.Session.new((80, 24))
  session.send_keys("\x1b", uses_alt: false)
  _ = render(edit session, edit app)
  expect app.typed.is_empty() and app.farm.numbers == Numbers {}
}

test "a bad number is refused where it was typed" {
  (app, screen) = play(back_tab + each("1000", "2.5", "9".repeat(30)) + each("\r", "\t", down))
  expect app.farm.numbers == Numbers {} and app.page == :numbers and app.field == 0
  expect screen.contains("That needs a number from 0 to 999, in steps of 1.")
}

test "zeros at the end of a decimal don't matter, but other digits do" {
  expect numbers_after("{down_to(:appetite_per_goat)}4.50\r") == Numbers { tenths_per_goat: 45 }
  expect numbers_after("{down_to(:goats)}6\r12.0\r") == Numbers { goats: 12 }

  (app, screen) =
    play(back_tab + each("{down_to(:appetite_per_goat)}4.55\r", "{down_to(:goats)}12.5\r"))
  expect app.farm.numbers == Numbers {} and screen.contains("That needs a number from")
}

test "a comma shows as it's typed, and the appetite is refused" {
  typed = "{back_tab}{down_to(:appetite_per_goat)}4,5"
  expect screen_after(typed).contains(" 4,5_ ")

  (app, screen) = play("{typed}\r")
  expect app.farm.numbers == Numbers {}
  expect screen.contains("That needs a number from 0.1 to 99.9, in steps of 0.1.")
}

test "a weight or a limit with a minus or a comma is refused, even if it's zero" {
  (field, typed) = each(
    (Field.bale_weight, "-40"),
    (Field.bale_weight, "40-"),
    (Field.bale_limit, "-0"),
    (Field.bale_limit, "1,0"),
  )
  (app, screen) = play("{back_tab}{down_to(field)}{typed}\r")
  expect app.farm.numbers == Numbers {} and screen.contains("That needs a number from")
}

test "a comma or a minus can be rubbed out like a digit" {
  expect numbers_after("{down_to(:appetite_per_goat)}4{each(",", "-")}\x7f.5\r")
    == Numbers { tenths_per_goat: 45 }
}

// What that text says, in units of so many decimal places. It's none for anything but a plain
// decimal that needs no rounding.
fn plain_number(typed: Str, places: Size) -> Int? {
  (whole, after_point) = typed.cut('.')
  fraction = after_point else "0"
  if fraction.is_empty() { return none }
  tenths = fraction.first_bytes(places)
  if fraction[tenths.size..].chars.any(char => char != '0') { return none }
  "0{whole}{tenths}".parse_digits(10)
}

// How a number can begin, and then what else people write in one, as in 1/2, 1e2 or 1 000.
const first_marks = "0123456789.,-−"
const later_marks = "0123456789001122..,-−/e+ '%x½"

type Picks = List<u8> where it.size <= 4

test "in any field, a number shows as it's typed, and is taken just so or refused" (
  row: u8,
  first: u8,
  later: Picks,
) {
  (starts, marks) = (first_marks.char_list(), later_marks.char_list())
  var typed = "{starts[first % starts.size]}"
  for pick in later { typed.push_char(marks[pick % marks.size]) }

  field = fields[row % fields.size]
  keys = "{back_tab}{down_to(field)}{typed}"
  expect screen_after(keys).contains(" {typed}_ ")

  (app, screen) = play(keys + each("\r", "\t", down))
  if plain_number(typed, if field is :appetite_per_goat { 1 } else { 0 }) is some(value)
      and field.with_value(Numbers {}, value) is some(entered) {
    expect app.farm.numbers == entered and app.notice.is_empty()
  } else {
    expect app.farm.numbers == Numbers {} and screen.contains("That needs a number from")
  }
}

test "no mark between two digits is passed over, or read as part of a number" {
  mark = Char(u8(each(Int(' ')..=Int('~'))))

  // These three are commands on every page.
  if mark.is_digit() or mark is 'n' | 'q' | '?' { return }
  (app, screen) = play("{back_tab}1{mark}2\r")
  expect app.farm.numbers == Numbers {} and screen.contains("That needs a number from")
}

test "a stray key doesn't begin a number, and a command or its answer isn't typed into one" {
  expect app_after("{back_tab}e ").typed.is_empty()

  app = app_after(".{back_tab}4{each("nx,y", "qx,n", "?x,?")}")
  expect app.typed == "4" and app.dialog is none
}

test "an appetite is nudged by a tenth, and not below the least" {
  nudged = "{back_tab}{down_to(:appetite_per_goat)}{right}"
  expect squeezed_lines(screen_after(nudged)).has("Each goat eats 5.1 lb a day")
  expect screen_after("{nudged}\t").contains("The herd of 12 needs 61.2 lb a day.")

  least = "{nudged}\t{back_tab}0.1{left}"
  lines = squeezed_lines(screen_after(least))
  expect lines.has("That needs a number from 0.1 to 99.9, in steps of 0.1.")
  expect lines.has("Each goat eats 0.1 lb a day")
  expect screen_after("{least}\t").contains("The herd of 12 needs 1.2 lb a day.")
}

test "a number that's typed after the season's end is refused, and holds the page once" {
  keys = "e{back_tab}{back_tab}{down_to(:goats)}6\t"
  (app, screen) = play(keys)
  expect app.page == :numbers and app.farm.numbers.goats == 12
  expect screen.contains("The season is over. Press n to try another routine.")
  expect screen_after("{keys}\t").contains("The season is over, with 150 bales bought.")
}
