// Small houses whose votes are known.
import ./assembly { Assembly }
import ./calendar { Date }
import ./interests { Question }
import ./land { Trade }
import ./laws { Laws }
import ./members { Member }
import ./voting { Vote }

// A vote at Emberley on taxing wool, which farmers are for and graziers against. Nine more farmers
// are still on the road from Dunwold.
pub fn wool_tax_vote(farmers: Size, graziers: Size, year: Int = 1) -> Vote {
  trades = List.filled(farmers, Trade.grain) + List.filled(graziers, Trade.wool)
  present = trades.map(trade => Member("Here", :emberley, trade, :steady, :pony))
  late = List.filled(9, Member("Late", :dunwold, :grain, :steady, :pony))
  var house = Assembly(Date { year, day: 1 }, :emberley, late + present)
  house.pass_day(:emberley, :walk, Laws {}, [])
  question = Question {
    bill: :tax(:wool),
    motion: none,
    year,
    laws: Laws {},
    petitioners: [],
    promises: [],
  }

  Vote(house, question)
}
