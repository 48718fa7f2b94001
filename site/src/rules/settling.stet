// Puts villages in a valley, so that all of their wishes can be granted.
//
// It works backward. An imaginary keeper floods the valley at random for fifty years, and each
// village wishes for the country that it ended up in. So that keeper's floods always win.
import random
import ./ancient
import ./border { country_at }
import ./game { Game, ticks_per_year }
import ./meander { height, width }
import ./plan { Flood }
import ./point { Point }
import ./valley { Valley, Village }

const most_stranded = 4
const most_villages = 6
const sites_tried = 700

// Villages keep this far from the water, and from each other.
const least_clearance = 24.0
const least_distance = 105.0

const names: List<Text> = [
  "Aldermoor", "Bittern", "Cressing", "Dabchick", "Eelbrook", "Fenwick", "Greylag", "Heronby",
  "Islip", "Kingcup", "Loachley", "Mallow", "Nettleham", "Osier", "Plover", "Quill", "Rushden",
  "Sedgely", "Tansy", "Underbank", "Voleham", "Withy", "Yarrow",
]

pub data Settled { valley: Valley, winning_floods: List<Flood> }

// A place where a village could be. Better sites have more `merit`.
data Site { village: Village, is_stranded: Bool, merit: F64 }

pub fn settle(seed: Int) -> Settled {
  var rng = random.new(seed)
  empty = ancient.empty_valley(seed)
  winning_floods = random_floods(edit rng)
  careful = plan.play(empty, winning_floods)
  reckless =
    plan.play(empty, List.filled_by(12, i => Flood { tick: 4 * i * ticks_per_year, units: 12 }))

  var sites = List<Site>()
  for _ in 0..sites_tried {
    place = Point {
      x: 170.0 + rng.float() * (width - 250.0),
      y: 90.0 + rng.float() * (height - 180.0),
    }

    if judge(place, careful, reckless) is some(site) { sites.push(site) }
  }

  var villages = choose(sites)
  for i, name in rng.sample(names, villages.size).sorted() { villages[i].name = name }
  Settled { valley: Valley { ..empty, villages }, winning_floods }
}

fn random_floods(edit rng: random.Rng) -> List<Flood> {
  var floods = List<Flood>(), year = rng.between(1, 4)
  while year < 42 {
    floods.push(Flood { tick: year * ticks_per_year, units: rng.between(2, 9) })
    year += rng.between(2, 4)
  }

  floods
}

// A good site is well clear of the water, changes hands no more often than it must, and would be
// let down by a keeper who only ever emptied the dam.
fn judge(place: Point, careful: Game, reckless: Game) -> Site? {
  start = careful.valley.river
  clearance = min(distance(start.channel, place), distance(careful.river.channel, place))
  if clearance < least_clearance { return none }
  if careful.river.lakes.any(lake => distance(lake.shore, place) < least_clearance) { return none }

  wish = careful.river.country_at(place)
  is_stranded = start.country_at(place) != wish
  years_at_risk = reckless.surveys.count(survey => country_at(survey.channel, place) != wish)
  if not is_stranded and years_at_risk == 0 { return none }

  var merit = min(clearance, 45.0) - 15.0 * F64(count_moves(careful, place))
  if reckless.river.country_at(place) != wish { merit += 20.0 }
  Site { village: Village { name: "", place, wish }, is_stranded, merit }
}

fn distance(line: [Point], place: Point) -> F64 {
  var nearest = width
  for point in line { nearest = min(nearest, point.distance_to(place)) }
  nearest
}

fn count_moves(played: Game, place: Point) -> Int {
  var country = played.valley.river.country_at(place), moves = 0
  for survey in played.surveys {
    next = country_at(survey.channel, place)
    if next != country { moves += 1 }
    country = next
  }

  moves
}

// Takes the best sites that aren't crowded, stranded ones first, and lists them from upstream.
fn choose(sites: [Site]) -> List<Village> {
  var villages = List<Village>()
  for site in sites.sorted_by(it => (not it.is_stranded, -it.merit)) {
    if villages.size >= (if site.is_stranded { most_stranded } else { most_villages }) { continue }
    if villages.all(other => other.place.distance_to(site.village.place) >= least_distance) {
      villages.push(site.village)
    }
  }

  villages.sorted_by(village => village.place.x)
}
