// What a game starts from.
import ./border { Country }
import ./dam { Units }
import ./point { Point }
import ./river { River }
import ./score { Score }

pub data Village { name: Text, place: Point, wish: Country }

pub data Valley {
  river: River,
  villages: List<Village>,
  // The courses that the river took before the game began, oldest first. They're only for show.
  old_courses: List<List<Point>> = [],
  // The water in the dam at the start, and what each later spring adds.
  water: Units = 8,
  melt: Units = 3,
}

// A lake that's there from the start dates from before the first year.
pub spec fn Valley.has_only_ancient_lakes(self) -> Bool { @river.lakes.all(lake => lake.year < 0) }

// The country that each village is in, when the river runs in this channel.
pub fn Valley.countries(self, channel: [Point]) -> List<Country> {
  claim result.size == @villages.size
  claim every i, village in @villages {
    (result[i] == :rosmark) == border.is_odd(channel, village.place)
  }

  @villages.map(village => border.country_at(channel, village.place))
}

// How many villages have their wish, when they're in these countries.
pub fn Valley.count_home(self, countries: [Country]) -> Size {
  require countries.size == @villages.size
  claim result == range_list(0, countries.size).count(i => countries[i] == @villages[i].wish)

  var count: Size = 0
  for i, village in @villages {
    if countries[i] == village.wish { count += 1 }
  }

  count
}

pub fn Valley.score(self, countries: [Country]) -> Score {
  Score { wishes_granted: @count_home(countries), villages: @villages.size }
}
