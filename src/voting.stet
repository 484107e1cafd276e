// One vote of the house: who voted, how and why, and what that adds up to.
import ./assembly { Assembly, Seat }
import ./calendar { Date }
import ./interests { Motion, Question, Reason }
import ./land { Province }
import ./laws { Bill }
import ./promises { Citation }

pub const quorum = 15

// How one member votes.
pub type Choice = aye | no | abstain
pub data Ballot { seat: Seat, reasons: List<Reason>, choice: Choice }
pub type Outcome = carried | lost | no_quorum

pub type Vote {
  pub readonly bill: Bill,
  pub readonly date: Date,
  pub readonly host: Province,
  pub readonly motion: Motion?,  // the host's as the vote was taken, whether or not it's this bill
  pub readonly ballots: List<Ballot>,
  pub readonly ayes: Int,
  pub readonly noes: Int,
  pub readonly abstentions: Int,
}
  // The tally matches the roll, and nobody is on the roll twice.
  claim @ayes == @ballots.count(ballot => ballot.choice == :aye)
  claim @noes == @ballots.count(ballot => ballot.choice == :no)
  claim @abstentions == @ballots.count(ballot => ballot.choice == :abstain)
  claim @ayes + @noes + @abstentions == @ballots.size
  claim every i in 1..@ballots.size { @ballots[i - 1].seat < @ballots[i].seat }

  // Each ballot goes the way that its recorded reasons add up.
  claim every ballot in @ballots { follows_reasons(ballot, @bill) }

spec fn follows_reasons(ballot: Ballot, bill: Bill) -> Bool {
  total = ballot.reasons.sum(reason => reason.weight(bill))
  (ballot.choice == :aye) == (total > 0) and (ballot.choice == :no) == (total < 0)
}

fn ballot_of(seat: Seat, house: Assembly, question: Question) -> Ballot {
  claim result.seat == seat and follows_reasons(result, question.bill)

  reasons = interests.reasons(seat, house.members[seat], question)
  total = reasons.sum(reason => reason.weight(question.bill))
  choice: Choice = if total > 0 { :aye } else if total < 0 { :no } else { :abstain }
  Ballot { seat, reasons, choice }
}

// Whether those who voted are just those who are with the Speaker.
pub spec fn is_roll_of(vote: Vote, house: Assembly) -> Bool {
  vote.ballots.all(ballot => ballot.seat < house.members.size)
    and every seat, member in house.members {
      vote.ballots.any(ballot => ballot.seat == seat)
        == (member.place == house.camp and member.errand == :attending)
    }
}

// Whether each ballot gives all of that member's own reasons, once each, and no others.
pub spec fn is_explained_by(vote: Vote, house: Assembly, question: Question) -> Bool {
  every ballot in vote.ballots {
    house.members.get(ballot.seat) is some(member)
      and interests.are_reasons_of(ballot.reasons, ballot.seat, member, question)
  }
}

// Counts the house as it stands. This changes nothing, so it also serves as a forecast.
pub fn Vote.new(house: Assembly, question: Question) -> Vote {
  claim is_roll_of(result, house)
  claim is_explained_by(result, house, question)
  claim result.bill == question.bill and result.motion == question.motion
  claim result.date == house.date and result.host == house.camp.province()

  ballots = house.roll().map(seat => ballot_of(seat, house, question))
  Vote {
    bill: question.bill,
    date: house.date,
    host: house.camp.province(),
    motion: question.motion,
    ayes: ballots.count(ballot => ballot.choice == :aye),
    noes: ballots.count(ballot => ballot.choice == :no),
    abstentions: ballots.count(ballot => ballot.choice == :abstain),
    ballots,
  }
}

// Who moved the bill, if it's the host's motion.
pub fn Vote.mover(self) -> Seat? { interests.mover_of(@bill, @motion) }

// While the host has a motion, no vote on anything else makes it heard.
pub fn Vote.hears_host(self) -> Bool {
  claim result == not (@motion is some(motion) and motion.bill != @bill)

  @motion is none or @mover() is not none
}

// Whether the promise is among any member's reasons, even if their interests outweighed it.
pub fn Vote.cites(self, cited: Citation) -> Bool {
  claim result == any ballot in @ballots {
    any reason in ballot.reasons {
      reason is :pledge(named, _) | :grudge(named) and named == cited
    }
  }

  @ballots.any(ballot => ballot.reasons.any(reason => reason.citation() == cited))
}

pub spec fn is_carried(vote: Vote) -> Bool { vote.ballots.size >= 15 and vote.ayes > vote.noes }

// The Speaker has no vote, so a tie is lost.
pub fn Vote.outcome(self) -> Outcome {
  claim (result == :carried) == is_carried(self)
  claim (result == :no_quorum) == (@ballots.size < 15)

  if @ballots.size < quorum { :no_quorum } else if @ayes > @noes { :carried } else { :lost }
}
