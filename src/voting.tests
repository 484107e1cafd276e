import ./fixtures { wool_tax_vote }

expect wool_tax_vote(farmers: 0, graziers: 0).outcome() == :no_quorum
expect wool_tax_vote(farmers: 14, graziers: 0).outcome() == :no_quorum
expect wool_tax_vote(farmers: 8, graziers: 7).outcome() == :carried
expect wool_tax_vote(farmers: 8, graziers: 8).outcome() == :lost

test "members who are still on the road can't save a bill" {
  vote = wool_tax_vote(farmers: 7, graziers: 8)
  expect (vote.ayes, vote.noes, vote.abstentions) == (7, 8, 0) and vote.outcome() == :lost
  expect vote.ballots.map(ballot => ballot.seat) == List.filled_by(15, at => 9 + at)
}
