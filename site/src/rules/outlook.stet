// What's at stake at each neck.
import ./border
import ./game { Game }
import ./neck { Neck }
import ./point { Point }

// A neck, the loop behind it, and the villages in that loop, by their positions in the valley's
// list.
pub data Stake { price: Int, shore: List<Point>, stranded: List<Size>, at_home: List<Size> }

// What cutting a neck would do for the villages behind it.
pub type Effect = helps | harms | mixed | nothing

pub fn Stake.effect(self) -> Effect { effect_of(not @stranded.is_empty(), not @at_home.is_empty()) }

table effect_of(frees_some: Bool, strands_some: Bool) -> Effect {
  true  | false => :helps
  false | true  => :harms
  true  | true  => :mixed
  false | false => :nothing
}

pub fn stakes(game: Game) -> List<Stake> { game.necks.map(neck => stake_at(game, neck)) }

fn stake_at(game: Game, neck: Neck) -> Stake {
  shore = game.river.loop_behind(neck)
  var stake = Stake { price: neck.price(), shore, stranded: [], at_home: [] }
  for i, village in game.valley.villages {
    if not border.encloses(shore, village.place) { continue }
    if game.countries[i] == village.wish { stake.at_home.push(i) } else { stake.stranded.push(i) }
  }

  stake
}
