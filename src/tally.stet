// The record's figures, added up from the diary.
import ./barn { bites_per_bale }
import ./grid { Square }
import ./plants { plant_count }
import ./season { Day, Season, days_rested }

// Amounts are in bites.
pub data Feed {
  appetite: Size,
  forage: [Size; plant_count],
  hay: Size,
  shortfall: Size,
  bales: Size,
  left_in_barn: Size,
}

pub fn Feed.of(season: Season) -> Feed {
  claim result.appetite == season.diary.sum(day => day.appetite)
  claim every index in 0..plant_count {
    result.forage[index] == season.diary.sum(day => day.meal.bites[index])
  }

  claim result.hay == season.diary.sum(day => day.hay)
  claim result.shortfall == season.diary.sum(day => day.shortfall)
  claim result.bales == season.barn.bales_bought

  // The record's sums come out: all of the appetite is accounted for, and all of the hay.
  claim result.appetite
    == result.forage[0] + result.forage[1] + result.forage[2] + result.hay + result.shortfall
  claim result.bales * bites_per_bale == result.hay + result.left_in_barn

  diary = season.diary
  Feed {
    appetite: diary.sum(day => day.appetite),
    forage: [eaten(diary, 0), eaten(diary, 1), eaten(diary, 2)],
    hay: diary.sum(day => day.hay),
    shortfall: diary.sum(day => day.shortfall),
    bales: season.barn.bales_bought,
    left_in_barn: season.barn.bites_left(),
  }
}

fn eaten(diary: [Day], index: Size) -> Size { diary.sum(day => day.meal.bites[index]) }

// Numbers of days, for one paddock.
pub data Rest { grazed: Size, rested: Size, longest: Size }

pub fn Rest.of(diary: [Day], paddock: [Square]) -> Rest {
  claim result.grazed == diary.count(day => any square in paddock { day.meal.grazed.has(square) })
  claim result.grazed + result.rested == diary.size

  // The longest rest is the highest that the paddock's rest count has been on any evening.
  claim every end in 0..=diary.size { days_rested(diary[..end], paddock) <= result.longest }
  claim any end in 0..=diary.size { days_rested(diary[..end], paddock) == result.longest }

  var grazed: Size = 0, rest: Size = 0, longest: Size = 0
  for at, day in diary {
    invariant rest == days_rested(diary[..at], paddock)

    if day.grazed(paddock) { (grazed, rest) = (grazed + 1, 0) } else { rest += 1 }
    longest = max(longest, rest)
  }

  Rest { grazed, rested: diary.size - grazed, longest }
}
