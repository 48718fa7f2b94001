// What's at stake at each neck.
import ./border
import ./game { Game }
import ./neck { Neck }
import ./point { Point }

// A neck, the loop behind it, and the villages that cutting it would bring home or strand, by their
// positions in the valley's list.
pub data Stake { price: Int, shore: List<Point>, frees: List<Size>, strands: List<Size> }

// What cutting a neck would do for the villages behind it.
pub type Effect = helps | harms | mixed | nothing

pub fn Stake.effect(self) -> Effect {
  // A neck that's shown as harmless strands nobody, and one that's shown as helpful frees someone.
  claim (result is :helps | :nothing) == @strands.is_empty()
  claim (result is :helps | :mixed) == not @frees.is_empty()

  effect_of(not @frees.is_empty(), not @strands.is_empty())
}

table effect_of(frees_some: Bool, strands_some: Bool) -> Effect {
  true  | false => :helps
  false | true  => :harms
  true  | true  => :mixed
  false | false => :nothing
}

pub fn stakes(game: Game) -> List<Stake> {
  claim result.size == game.necks.size
  claim every i, neck in game.necks { result[i].describes(game, neck) }

  game.necks.map(neck => stake_at(game, neck))
}

// A stake has its neck's own price and loop, and names just the villages that the cut would move.
// River.cut claims that those are the ones inside the loop.
spec fn Stake.describes(self, game: Game, neck: Neck) -> Bool {
  require neck.to < game.river.channel.size

  @price == neck.price()
    and identical(@shore[..], game.river.channel[neck.from..neck.to + 1])
    and every i, village in game.valley.villages {
      would_move = border.is_inside(@shore, village.place)
      is_home = game.river.country_at(village.place) == village.wish
      @frees.has(i) == (would_move and not is_home) and @strands.has(i) == (would_move and is_home)
    }
}

fn stake_at(game: Game, neck: Neck) -> Stake {
  require neck.to < game.river.channel.size
  claim result.describes(game, neck)

  shore = game.river.loop_behind(neck)
  var stake = Stake { price: neck.price(), shore, frees: [], strands: [] }
  for i, village in game.valley.villages {
    if not border.encloses(shore, village.place) { continue }
    if game.countries[i] == village.wish { stake.strands.push(i) } else { stake.frees.push(i) }
  }

  stake
}
