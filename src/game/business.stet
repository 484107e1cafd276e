// The order of business: the Speaker's own bills, and the host's motion.
part of game

// The order of business. The host's motion comes last, unless the Speaker has moved it too.
pub fn Game.business(self) -> List<Bill> {
  claim result == match @motion() {
    some(motion) if not @agenda.has(motion.bill) => @agenda + [motion.bill]
    else => @agenda
  }

  var bills = copy @agenda
  if @motion() is some(motion) { bills.push_unique(motion.bill) }
  bills
}

// The host's motion is never stored, so it can't go stale, be withdrawn or ride on.
pub fn Game.motion(self) -> Motion? {
  claim (result is not none)
    == (not @is_heard(@host())
      and @house.members.any(member => member.home == @host() and member.is_present(@house.camp))
      and @realm.standing(@host()).petition is some(wish)
      and @objection_to(wish) is none
      and (wish is not :pave(_) or @realm.treasury >= 20))

  // It's the host's petition, moved by the first of its members who is present.
  claim if result is some(motion) {
    @realm.standing(@host()).petition == motion.bill
      and motion.mover < @house.members.size
      and every seat in 0..=motion.mover {
        member = @house.members[seat]
        (member.home == @host() and member.is_present(@house.camp)) == (seat == motion.mover)
      }
  }

  host = @host()
  if @is_heard(host) { return none }
  bill = try @realm.standing(host).petition
  mover =
    try @house.members.find_where(member => member.home == host and member.is_present(@house.camp))
  if @objection_to(bill) is none and @can_afford(bill) { Motion { bill, mover } } else { none }
}

// Why the bill can't be moved this year. A bill that was lost may be tried again at once.
pub fn Game.objection_to(self, bill: Bill) -> Refusal? {
  claim (result is none)
    == (@journal.laws.would_change(bill)
      and not @journal.has_carried(bill, @year())
      and not (bill.repeal() is some(undone) and @journal.has_carried(undone, @year())))

  for law in @journal.passed_in(@year()) {
    if law == bill or law.repeal() == bill { return Refusal.settled(law) }
  }

  if @journal.laws.would_change(bill) { none } else { Refusal.changes_nothing(bill) }
}

// Puts the bill first or last among the Speaker's own, even if it's there already.
pub fn Game.move(edit self, bill: Bill, is_first: Bool = false) {
  spec others = (old @agenda).filter(other => other != bill)
  claim succeeds == old (@objection_to(bill) is none)
  claim if succeeds {
    @agenda == if is_first { [bill] + others } else { others + [bill] }
  }

  if @objection_to(bill) is some(objection) { fail objection }
  @agenda.retain(other => other != bill)
  @agenda.insert(if is_first { 0 } else { @agenda.size }, bill)
}

pub fn Game.withdraw(edit self, bill: Bill) {
  claim succeeds == old @agenda.has(bill)
  claim if succeeds { @agenda == (old @agenda).filter(other => other != bill) }
  claim if old @motion() is some(motion) { @motion() == motion and @business().has(motion.bill) }

  if not @business().has(bill) { fail Refusal.not_moved }
  if not @agenda.has(bill) { fail Refusal.hosts_motion }
  @agenda.retain(other => other != bill)
}
