// What a host has for parliament to eat. A ration feeds one member for one night.

const capacity = 240
const yearly_crop = 150

pub type Stores {
  pub readonly rations: Size = capacity,
  pub readonly eaten: Size = 0,  // this year
}

pub fn Stores.new() -> Stores { Stores {} }

// Returns whether there was enough for everyone. Bare barns are never enough, even for an empty
// camp, or those who left hungry would ride back to them.
pub fn Stores.feed(edit self, mouths: Size) -> Bool {
  claim @rations + @eaten == old (@rations + @eaten)
  claim @rations == max(old @rations - mouths, 0)
  claim result == (old @rations > 0 and old @rations >= mouths)

  if @rations == 0 { return false }
  served = min(mouths, @rations)
  @rations -= served
  @eaten += served
  served == mouths
}

pub fn Stores.restock(edit self) {
  @rations = min(@rations + yearly_crop, capacity)
  @eaten = 0
}

test "barns that were eaten bare take two years to fill" {
  var stores = Stores()
  expect stores.feed(230) and not stores.feed(20) and stores.eaten == 240
  stores.restock()
  expect stores.rations == 150 and stores.eaten == 0
  stores.restock()
  expect stores.rations == 240
}
