// How each province stands with parliament.
import arrays
import ./land { Province }
import ./stores { Stores }

pub data Standing { stores: Stores }

pub type Realm { standings: [Standing; 9] }

pub fn Realm.new() -> Realm {
  Realm { standings: arrays.map(Province.all, _ => Standing { stores: Stores() }) }
}

pub fn Realm.standing(self, province: Province) -> Standing { @standings[Int(province)] }

pub fn Realm.feed(edit self, host: Province, mouths: Size) -> Bool {
  @standings[Int(host)].stores.feed(mouths)
}
