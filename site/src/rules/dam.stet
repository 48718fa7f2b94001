// The dam keeps count of the water, in whole units.

pub const capacity = 12

pub type Units = Int where 0 <= it <= capacity

// A size of flood that the keeper can ask for, whether or not the dam holds that much.
pub type Pick = Int where 1 <= it <= capacity

pub type Dam {
  pub readonly stored: Units,
  pub readonly is_open: Bool = false,
  // What the dam held when the latest flood began, and how much of that the flood has spent.
  pub readonly allowance: Units = 0,
  pub readonly spent: Units = 0,
  // These are totals since the dam was built.
  pub readonly received: Int,
  pub readonly released: Int = 0,
  pub readonly spilled: Int = 0,
}
  // A flood never spends more than the dam held when it began, even if a thaw comes partway.
  claim @spent <= @allowance
  claim @allowance - @spent <= @stored
  // No water appears or vanishes. Every unit is in the dam, was released, or spilled over the top.
  claim @received == @stored + @released + @spilled
  claim @released >= @spent and @spilled >= 0

pub fn Dam.new(stored: Units) -> Dam {
  claim result.stored == stored and result.released == 0 and not result.is_open

  Dam { stored, received: stored }
}

// The largest that the flood that's pouring can grow, or else one that's begun now.
pub fn Dam.largest_flood(self) -> Units {
  if @is_open { @allowance } else { @stored }
}

// Takes in a spring's meltwater. Whatever doesn't fit is lost.
pub fn Dam.fill(edit self, melt: Units) {
  claim @stored == min(old @stored + melt, capacity)
  claim @received == old @received + melt
  claim identical(self, Dam { ..old self, stored: @stored, received: @received, spilled: @spilled })

  kept = min(melt, capacity - @stored)
  @stored += kept
  @received += melt
  @spilled += melt - kept
}

// Begins a flood, unless one is under way or there's no water.
pub fn Dam.open(edit self) -> Bool {
  claim result == (not old @is_open and old @stored > 0)
  claim if result { @is_open and @allowance == old @stored and @spent == 0 }
  claim if not result { identical(self, old self) }
  claim @stored == old @stored and @released == old @released

  if @is_open or @stored == 0 { return false }
  @is_open = true
  @allowance = @stored
  @spent = 0
  true
}

pub fn Dam.shut(edit self) {
  claim identical(self, Dam { ..old self, is_open: false })

  @is_open = false
}

// Lets one unit through an open gate. The gate drops by itself once the allowance has gone.
pub fn Dam.release(edit self) -> Bool {
  claim result == (old @is_open and old @spent < old @allowance)
  claim if result { @stored == old @stored - 1 and @spent == old @spent + 1 }
  claim if not result { @stored == old @stored and @spent == old @spent }
  claim @released == old @released + old @stored - @stored
  claim @allowance == old @allowance and @is_open == result

  if not @is_open or @spent == @allowance {
    @is_open = false
    return false
  }

  @stored -= 1
  @spent += 1
  @released += 1
  true
}
