// Puts villages in a valley, so that all of their wishes can be granted.
//
// It works backward. An imaginary keeper floods the valley at random for fifty years, and each
// village wishes for the country that it ended up in. So that keeper's floods always win.
import random
import ./ancient
import ./border { country_at }
import ./flood { Flood }
import ./game { Game, ticks_per_year }
import ./meander { height, width }
import ./plan
import ./point { Point }
import ./valley { Valley, Village }

const fewest_stranded = 4
const most_villages = 6
const sites_tried = 600

// The sizes of flood that a thoughtless keeper might release over and over.
const habits: List<Int> = [3, 6, 12]

// Villages keep this far from the water, and from each other.
const least_clearance = 24.0
const least_distance = 105.0

const names: List<Text> = [
  "Aldermoor", "Bittern", "Cressing", "Dabchick", "Eelbrook", "Fenwick", "Greylag", "Heronby",
  "Islip", "Kingcup", "Loachley", "Mallow", "Nettleham", "Osier", "Plover", "Quill", "Rushden",
  "Sedgely", "Tansy", "Underbank", "Voleham", "Withy", "Yarrow",
]

pub data Settled { valley: Valley, winning_floods: List<Flood> }

// A place where a village could be. Better sites have more `merit`.
data Site { village: Village, is_stranded: Bool, merit: F64, is_home_by_habit: List<Bool> }

// Whether a village would have its wish at the end of this game.
spec fn is_home(village: Village, played: Game) -> Bool {
  village.wish == played.river.country_at(village.place)
}

pub fn settle(seed: Int) -> Settled {
  // Every numbered river can be won.
  claim if plan.play(result.valley, result.winning_floods) returns played {
    played.count_home() == result.valley.villages.size
  }

  var rng = random.new(seed)
  empty = ancient.empty_valley(seed)
  winning_floods = random_floods(edit rng)
  careful = plan.play(empty, winning_floods)
  habitual = habits.map(units => plan.play(empty, steady_floods(units, empty.melt)))

  var sites = List<Site>()
  for _ in 0..sites_tried {
    invariant every site in sites { is_home(site.village, careful) }

    place = Point {
      x: 200.0 + rng.float() * (width - 280.0),
      y: 90.0 + rng.float() * (height - 180.0),
    }

    if judge(place, careful, habitual) is some(site) { sites.push(site) }
  }

  var villages = choose(sites)
  for i, name in rng.sample(names, villages.size).sorted() { villages[i].name = name }
  prove every village in villages { is_home(village, careful) }
  proof plan.villages_do_not_steer(empty, villages, winning_floods)
  Settled { valley: Valley { ..empty, villages }, winning_floods }
}

// Mostly small floods, with a large one now and then.
fn random_floods(edit rng: random.Rng) -> List<Flood> {
  var floods = List<Flood>(), year = rng.between(1, 4)
  while year < 42 {
    units = if rng.chance(0.25) { rng.between(6, 12) } else { rng.between(2, 4) }
    floods.push(Flood { tick: year * ticks_per_year, units })
    year += 1 + units / 4 + rng.below(2)
  }

  floods
}

// Floods of one size, as often as the thaws allow.
fn steady_floods(units: Int, melt: Int) -> List<Flood> {
  List.filled_by(game.years, i => Flood { tick: i * units.ceil_div(melt) * ticks_per_year, units })
}

// A good site is well clear of the water, and changes hands no more often than it must. Best of
// all, its fate hangs on a neck.
fn judge(place: Point, careful: Game, habitual: [Game]) -> Site? {
  claim if result is some(site) { is_home(site.village, careful) }

  start = careful.valley.river
  clearance = min(distance(start.channel, place), distance(careful.river.channel, place))
  if clearance < least_clearance { return none }
  if start.lakes.any(lake => distance(lake.shore, place) < least_clearance) { return none }

  wish = careful.river.country_at(place)
  is_stranded = start.country_at(place) != wish
  is_home_by_habit = habitual.flat_map(played => {
    played.surveys.map(survey => country_at(survey.channel, place) == wish)
  })

  if not is_stranded and not is_home_by_habit.has(false) { return none }

  var merit = min(clearance, 45.0) - 20.0 * F64(count_moves(careful, place))
  if is_cut_off(careful, place) or habitual.any(played => is_cut_off(played, place)) {
    merit += 30.0
  }

  Site { village: Village { name: "", place, wish }, is_stranded, merit, is_home_by_habit }
}

fn is_cut_off(played: Game, place: Point) -> Bool {
  played.river.lakes.any(lake => lake.was_cut_in_game() and border.encloses(lake.shore, place))
}

fn distance(line: [Point], place: Point) -> F64 {
  var nearest = width
  for point in line { nearest = min(nearest, point.distance_to(place)) }
  nearest
}

fn count_moves(played: Game, place: Point) -> Int {
  var country = played.valley.river.country_at(place), moves = 0
  for survey in played.surveys {
    next = country_at(survey.channel, place)
    if next != country { moves += 1 }
    country = next
  }

  moves
}

// Picks sites one at a time, stranded ones first, and lists them from upstream. It favors a site
// that's let down on the maps where a habit pleases everyone so far, so that thought is needed.
fn choose(take sites: List<Site>) -> List<Village> {
  claim every village in result {
    any site in sites { identical(site.village, village) }
  }

  var villages = List<Village>(), open_sites = sites
  var easy_wins = List.filled_by(habits.size * game.years, i => i)
  while villages.size < most_villages {
    invariant every open in open_sites {
      any site in old sites { identical(site, open) }
    }

    wants_stranded = villages.size < fewest_stranded
    best = open_sites.max_by(site => {
      spoiled = F64(easy_wins.count(i => not site.is_home_by_habit[i])) / F64(easy_wins.size + 1)
      (wants_stranded and site.is_stranded, site.merit + 70.0 * spoiled)
    }) else break

    villages.push(best.village)
    easy_wins.retain(i => best.is_home_by_habit[i])
    open_sites.retain(site => site.village.place.distance_to(best.village.place) >= least_distance)
  }

  villages.sorted_by(village => village.place.x)
}
