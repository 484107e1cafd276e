// The bills that can be moved, and the roads, taxes and pastures that they change.
import ./land { Province, Road, Trade }

pub const top_rate = 3
pub const paving_cost = 20

// Crowns a year from each share of a trade.
pub type Rate = Int where 0 <= it <= top_rate

pub type Bill = pave(Road) | tax(Trade) | ease(Trade) | enclose(Province) | open(Province)

// This is also how the player types it.
pub fn Bill.title(self) -> Text {
  match self {
    :pave(road) => "pave {road.title()}"
    :tax(trade) => "tax {trade.name}"
    :ease(trade) => "ease {trade.name}"
    :enclose(province) => "enclose {province.title}"
    :open(province) => "open {province.title}"
  }
}

// The bill that would undo this one.
pub fn Bill.repeal(self) -> Bill? {
  match self {
    :pave(_) => none
    :tax(trade) => Bill.ease(trade)
    :ease(trade) => Bill.tax(trade)
    :enclose(province) => Bill.open(province)
    :open(province) => Bill.enclose(province)
  }
}

pub fn Bill.cost(self) -> Int {
  if self is :pave(_) { paving_cost } else { 0 }
}

pub fn all_bills() -> List<Bill> {
  var bills = List<Bill>()
  for trade in Trade.all { bills.extend([:tax(trade), :ease(trade)]) }
  for province in Province.all { bills.extend([:enclose(province), :open(province)]) }
  for road in Road.all { bills.push(:pave(road)) }
  bills
}

pub data Laws {
  rates: [Rate; 4] = [1; 4],
  paved: [Bool; 13] = [false; 13],
  enclosed: [Bool; 9] = [false; 9],
}

pub fn Laws.rate(self, trade: Trade) -> Rate { @rates[Int(trade)] }
pub fn Laws.is_paved(self, road: Road) -> Bool { @paved[Int(road)] }
pub fn Laws.is_enclosed(self, province: Province) -> Bool { @enclosed[Int(province)] }

pub fn Laws.would_change(self, bill: Bill) -> Bool {
  match bill {
    :pave(road) => not @is_paved(road)
    :tax(trade) => @rate(trade) < top_rate
    :ease(trade) => @rate(trade) > 0
    :enclose(province) => not @is_enclosed(province)
    :open(province) => @is_enclosed(province)
  }
}

// Whether the laws differ in just what the bill names, and in the way that it says.
pub spec fn is_amended(before: Laws, after: Laws, bill: Bill) -> Bool {
  (every trade: Trade {
    step = if bill == :tax(trade) { 1 } else if bill == :ease(trade) { -1 } else { 0 }
    after.rate(trade) == before.rate(trade) + step
  })
    and (every road: Road {
      after.is_paved(road) == (bill == :pave(road) or before.is_paved(road))
    })
    and every town: Province {
      after.is_enclosed(town)
        == (bill == :enclose(town) or (before.is_enclosed(town) and bill != :open(town)))
    }
}

pub fn Laws.enact(edit self, bill: Bill) {
  require @would_change(bill)
  claim is_amended(old self, self, bill)

  match bill {
    :pave(road) => @paved[Int(road)] = true
    :tax(trade) => @rates[Int(trade)] += 1
    :ease(trade) => @rates[Int(trade)] -= 1
    :enclose(province) => @enclosed[Int(province)] = true
    :open(province) => @enclosed[Int(province)] = false
  }
}

// The laws as a rider finds them. A defiant province pulls its fences down, and doesn't keep up the
// paving on any road that leads to it.
pub fn Laws.defied_by(self, defiant: [Province]) -> Laws {
  claim result.rates == @rates
  claim every road: Road {
    result.is_paved(road)
      == (@is_paved(road) and not defiant.has(road.start) and not defiant.has(road.end))
  }

  claim every town: Province {
    result.is_enclosed(town) == (@is_enclosed(town) and not defiant.has(town))
  }

  var kept = self
  for province in defiant {
    kept.enclosed[Int(province)] = false
    for road in Road.all {
      if road.touches(province) { kept.paved[Int(road)] = false }
    }
  }

  kept
}
