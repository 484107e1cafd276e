# Notes

## Open questions
SPEC.md is a brief, so these were decided without the owner.
- It names no goal or end. Here the player has five years to pay for a new Hall and keep the realm.
- It doesn't say what "the required attendance" is. Here it's a fixed quorum, and members who
  abstain count toward it.
- It doesn't say to whom promises are owed. Here they pass between members and the player, who is
  the Speaker. Members make none among themselves.
- It doesn't ask for saved games, so the program touches no file.

## Rules that must always hold
1. Only members who are with the parliament vote, and each of them is counted once.
2. No law changes without a quorum, and more ayes than noes.
3. Every vote follows from that member's own interests and recorded promises, and I can ask why.
4. Members move only along roads on the map, and no farther in a day than their horses can go.
5. Each tally matches its roll exactly.
6. The yearly record names just the provinces that have stopped obeying, and they pay no tax.
