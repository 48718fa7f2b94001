// What went wrong on arriving in a valley. It's shown until it's dismissed or the game moves.

pub var all = List<Text>()

pub fn add(take notice: Text) { @all.push(notice) }
pub fn clear() { @all = [] }
