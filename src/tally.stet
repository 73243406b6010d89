// The record's figures, added up from the diary.
import ./grid { Square }
import ./plants { plant_count }
import ./ration { Ration, is_within_a_tenth }
import ./routine { Morning, Reason }
import ./season { Day, Season, days_rested }
import ./words { Pounds }

pub data Feed { ration: Ration, bales: Size, left_in_barn: Pounds }

pub fn Feed.of(season: Season) -> Feed {
  claim is_within_a_tenth(result.ration.appetite, season.diary.sum(day => day.appetite))
  claim is_within_a_tenth(result.ration.forage, season.diary.sum(day => day.meal.total()))
  claim every index in 0..plant_count {
    is_within_a_tenth(result.ration.by_plant[index], season.diary.sum(day => day.meal.bites[index]))
  }

  claim is_within_a_tenth(result.ration.hay, season.diary.sum(day => day.hay))
  claim is_within_a_tenth(result.ration.shortfall, season.diary.sum(day => day.shortfall))
  claim result.bales == season.barn.bales.size
  claim is_within_a_tenth(result.left_in_barn, season.barn.bites_left())

  // As it's shown, all of the hay is accounted for.
  claim season.barn.bales.sum() * 10 == result.ration.hay.units + result.left_in_barn.units

  (diary, bales) = (season.diary, season.barn.bales)
  ration = Ration.of(
    [eaten(diary, 0), eaten(diary, 1), eaten(diary, 2)],
    diary.sum(day => day.hay),
    diary.sum(day => day.shortfall),
  )
  Feed { ration, bales: bales.size, left_in_barn: Pounds(bales.sum()) - ration.hay }
}

fn eaten(diary: [Day], index: Size) -> Size { diary.sum(day => day.meal.bites[index]) }

// Numbers of days, for one paddock.
pub data Rest { grazed: Size, rested: Size, longest: Size }

pub fn Rest.of(diary: [Day], paddock: [Square]) -> Rest {
  claim result.grazed == diary.count(day => any square in paddock { day.meal.grazed.has(square) })
  claim result.grazed + result.rested == diary.size

  // The longest rest is the highest that the paddock's rest count has been on any evening.
  claim every end in 0..=diary.size { days_rested(diary[..end], paddock) <= result.longest }
  claim any end in 0..=diary.size { days_rested(diary[..end], paddock) == result.longest }

  var grazed: Size = 0, rest: Size = 0, longest: Size = 0
  for at, day in diary {
    invariant rest == days_rested(diary[..at], paddock)

    if day.grazed(paddock) { (grazed, rest) = (grazed + 1, 0) } else { rest += 1 }
    longest = max(longest, rest)
  }

  Rest { grazed, rested: diary.size - grazed, longest }
}

// Days are counted from 1.
pub data Move { day: Size, to: Square, reason: Reason }

pub data Rotation { moves: List<Move>, days_waited: Size }

pub fn Rotation.of(mornings: [Morning]) -> Rotation {
  claim lists_just(result.moves, mornings)
  claim result.days_waited == mornings.count(morning => morning == :waited)

  var moves = List<Move>()
  for at, morning in mornings {
    if morning is :moved(to, reason) { moves.push(Move { day: at + 1, to, reason }) }
  }

  Rotation { moves, days_waited: mornings.count(morning => morning == :waited) }
}

// Every move that the routine made is listed, once and in order, and no other.
spec fn lists_just(moves: [Move], mornings: [Morning]) -> Bool {
  every move in moves {
    1 <= move.day <= mornings.size and mornings[move.day - 1] == :moved(move.to, move.reason)
  }
    and every at in 0..mornings.size {
      mornings[at] is not :moved(_, _) or any move in moves { move.day == at + 1 }
    }
    and every later in 1..moves.size { moves[later - 1].day < moves[later].day }
}
