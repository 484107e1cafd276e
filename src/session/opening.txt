PARLIAMENT IN THE SADDLE (seed 1)

The Hall of Verrany has burned down, and its parliament has taken to the road.
You are the Speaker. You have 5 years to save 700 crowns for a new Hall, and
to keep all nine provinces obeying. Only the members who keep up with you can
vote, and nothing passes with fewer than 15. Everyone would rather tax
somebody else, so choose your road with care.

Try: bills, move tax wool, scout, ride hartvale, sit, why. Or: help, rules.

               Ashfell ------30------ Brackmoor -----34------ Coldhaven
                /                       /                       / |
            27                      24                      30    |
          /                       /                       /       |
    Dunwold ------24----- [EMBERLEY] -----18------ Fenmarch      42
         \                       \                       \        |
           30                      24                      27     |
               \                       \                       \  |
              Goldcombe -----27------ Hartvale ------30------ Inchport

  Distances are in leagues.   [HERE]   ### paved   ! defiant

  Province   Loyalty  Trade  Food  Harvest  Grass   Petition
  Ashfell    56>48    wool   240   16-25    open    pave Ashfell-Brackmoor
  Brackmoor  58>50    wool   240   11-20    open    ease wool
  Coldhaven  58>50    cargo  240   23-32    open    ease cargo
  Dunwold    58>50    grain  240   33-42    open    pave Ashfell-Dunwold
  Emberley   54>46    grain  240   27-36    open    pave Emberley-Fenmarch
  Fenmarch   54>42    grain  240   39-48    fenced  open Fenmarch
  Goldcombe  56>44    wine   240   50-59    fenced  pave Dunwold-Goldcombe
  Hartvale   53>45    wine   240   45-54    open    ease wine
  Inchport   47>39    cargo  240   7-16     open    pave Coldhaven-Inchport
  * has been heard this year. Loyalty is given as it is, and as it would be if
  the year ended today. Under 30 (!) a province stops obeying.
  Tax rates: grain 1, wool 1, wine 1, cargo 1.
  Treasury: 40 of the Hall's 700 crowns, and 64 a year coming in.

== Emberley, year 1, day 1 (60 days to winter) ==
  20 of 36 present.
  Rations in store: 240, enough for 12 days.
  Loyalty 54, not yet heard this year. Petition: pave Emberley-Fenmarch.
  Roads lead to Brackmoor, Dunwold, Fenmarch and Hartvale.
  Order of business, as the house stands today:
    1. pave Emberley-Fenmarch, moved by Eames: would pass 8-7
