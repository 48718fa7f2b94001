// Which valley to play: one of the charted five, or a numbered river that's settled on the spot.
import ./charts { Chart }
import ./settling
import ./valley { Valley }

pub const river_count = 999

pub type RiverNumber = Int where 1 <= it <= river_count
pub type Destination = charted(Chart) | uncharted(RiverNumber)

// A destination's name in the page's address. Any other name leads to the first valley.
pub fn Destination.named(name: Str) -> Destination {
  if Chart.from_name(name) is some(chart) { return :charted(chart) }
  :uncharted(RiverNumber.of(name.to_int() else 0) else return :charted(:first_thaw))
}

pub fn Destination.name(self) -> Text {
  match self {
    :charted(chart) => chart.name
    :uncharted(number) => "{number}"
  }
}

pub fn Destination.title(self) -> Text {
  match self {
    :charted(chart) => chart.title
    :uncharted(number) => "River No. {number}"
  }
}

pub fn Destination.brief(self) -> Str {
  match self {
    :charted(chart) => charts.brief(chart)
    :uncharted(_) => "There's a way to bring everyone home here, but nobody has written it down."
  }
}

pub fn Destination.valley(self) -> Valley {
  claim result.has_only_ancient_lakes()

  // The brief promises a way to win, and `settle` claims one.
  claim if self is :uncharted(number) { identical(result, settling.settle(number).valley) }

  match self {
    :charted(chart) => chart.valley()
    :uncharted(number) => settling.settle(number).valley
  }
}

pub fn Destination.next_chart(self) -> Chart? {
  :charted(chart) = self else return none
  Chart.all.get(Int(chart) + 1)
}
