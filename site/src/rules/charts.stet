// The five valleys that were chosen by hand, from easiest to hardest.
import ./ancient
import ./border { Country }
import ./dam { Units }
import ./point { Point }
import ./valley { Valley, Village }

pub table Chart | title: Str          | seed: Int | water: Units | melt: Units {
  first_thaw    | "First Thaw"        | 973       | 8            | 3
  creeping_bend | "The Creeping Bend" | 228       | 8            | 3
  neighbors     | "Close Neighbors"   | 711       | 8            | 2
  drought       | "The Long Drought"  | 268       | 12           | 1
  tangle        | "The Tangle"        | 202       | 8            | 3
}

pub table brief(chart: Chart) -> Str {
  :first_thaw    => "Three villages are caught in loops of the river. Cut each loop off at its neck."
  :creeping_bend => "No neck will help Aldermoor. Keep the water coming until a bend grows past it."
  :neighbors     => "These loops share their banks. Cut the wrong one first, and its neighbor is lost."
  :drought       => "Each spring brings a single unit, so save up for the necks that matter."
  :tangle        => "Necks everywhere. A village may have to leave home before it can stay there."
}

pub fn Chart.valley(self) -> Valley {
  Valley { ..ancient.empty_valley(@seed), villages: villages(self), water: @water, melt: @melt }
}

fn village(name: Str, x: F64, y: F64, wish: Country) -> Village {
  Village { name, place: Point { x, y }, wish }
}

fn villages(chart: Chart) -> List<Village> {
  match chart {
    :first_thaw => [
      village("Bittern", 353, 177, :ambria),
      village("Mallow", 455, 466, :rosmark),
      village("Osier", 622, 427, :rosmark),
      village("Tansy", 1004, 258, :ambria),
    ]
    :creeping_bend => [
      village("Aldermoor", 252, 181, :rosmark),
      village("Fenwick", 447, 306, :rosmark),
      village("Heronby", 683, 306, :ambria),
      village("Plover", 889, 340, :ambria),
      village("Yarrow", 928, 465, :rosmark),
    ]
    :neighbors => [
      village("Cressing", 244, 225, :rosmark),
      village("Eelbrook", 406, 439, :rosmark),
      village("Greylag", 713, 307, :ambria),
      village("Islip", 852, 343, :ambria),
      village("Quill", 953, 293, :ambria),
      village("Withy", 1026, 390, :ambria),
    ]
    :drought => [
      village("Dabchick", 263, 496, :rosmark),
      village("Kingcup", 330, 218, :ambria),
      village("Nettleham", 484, 360, :rosmark),
      village("Rushden", 506, 499, :rosmark),
      village("Sedgely", 668, 419, :rosmark),
      village("Voleham", 936, 261, :ambria),
    ]
    :tangle => [
      village("Coot End", 470, 415, :rosmark),
      village("Loachley", 524, 211, :rosmark),
      village("Marl", 634, 183, :ambria),
      village("Otterby", 784, 245, :ambria),
      village("Teasel", 891, 483, :ambria),
      village("Underbank", 1033, 403, :ambria),
    ]
  }
}
