Sheet 1: Jamm, agreement from 2026-03-01

First the catch pays
  Of the fuel ..................................... 100%
  Of the food ..................................... 100%
  Of other costs .................................. 100%

Of what's left
  Old losses take at most .......................... 25%

The rest is shared
  The net, off the top .............................. 0%
  The engine, off the top ........................... 0%
  The canoe, off the top ............................ 0%
  The crew .............................. by their parts
  Shares are paid in steps of ...................... 1 F
Sheet 2: Jamm, trip of 2026-03-02
Aboard: Moussa, Ibou

Sales
  Awa will pay later ........................... 6 000 F

Costs for the catch to pay
  Fuel ............................................. 0 F
  Food ............................................. 0 F

Cash received ...................................... 0 F
  To this trip's costs ............................. 0 F
  To shares ........................................ 0 F

Still open on this trip
  Awa owes ..................................... 6 000 F

Jamm, all trips together
  Losses carried forward ........................... 0 F
  Expected from buyers ......................... 6 000 F
  Remainders in the box ............................ 0 F
Sheet 3: Jamm, trip of 2026-03-03
Aboard: Pape, Cheikh

Sales
  Awa will pay later ........................... 9 000 F

Costs for the catch to pay
  Fuel ............................................. 0 F
  Food ............................................. 0 F

Cash received ...................................... 0 F
  To this trip's costs ............................. 0 F
  To shares ........................................ 0 F

Still open on this trip
  Awa owes ..................................... 9 000 F

Jamm, all trips together
  Losses carried forward ........................... 0 F
  Expected from buyers ........................ 15 000 F
  Remainders in the box ............................ 0 F
Sheet 4: Jamm, write-off of 2026-03-10
No longer expected from Awa .................... 6 000 F
For the trip of 2026-03-02, sheet 2

Still open on this trip
  Awa owes, written off ........................ 6 000 F

Jamm, all trips together
  Losses carried forward ........................... 0 F
  Expected from buyers ......................... 9 000 F
  Remainders in the box ............................ 0 F
Sheet 5: Jamm, payment of 2026-03-05
Awa paid ....................................... 6 000 F

For the trip of 2026-03-03, sheet 3
Aboard: Pape, Cheikh

Cash received .................................. 6 000 F
  To this trip's costs ............................. 0 F
  To shares .................................... 6 000 F

Shared out ..................................... 6 000 F
  Pape, 1 part ................................. 3 000 F
  Cheikh, 1 part ............................... 3 000 F
  Remainder, kept in the box ....................... 0 F

Still open on this trip
  Awa owes ..................................... 3 000 F

Jamm, all trips together
  Losses carried forward ........................... 0 F
  Expected from buyers ......................... 3 000 F
  Remainders in the box ............................ 0 F
Sheet 6: Jamm, trip of 2026-03-11
Aboard: Moussa, Sérigne

Sales
  N'Diaye will pay later ....................... 9 000 F

Costs for the catch to pay
  Fuel ............................................. 0 F
  Food ............................................. 0 F

Cash received ...................................... 0 F
  To this trip's costs ............................. 0 F
  To shares ........................................ 0 F

Still open on this trip
  N'Diaye owes ................................. 9 000 F

Jamm, all trips together
  Losses carried forward ........................... 0 F
  Expected from buyers ........................ 12 000 F
  Remainders in the box ............................ 0 F
Sheet 7: Jamm, trip of 2026-03-12
Aboard: Serigne, Pape 0.5

Sales
  N’Diaye will pay later ....................... 8 000 F

Costs for the catch to pay
  Fuel ............................................. 0 F
  Food ............................................. 0 F

Cash received ...................................... 0 F
  To this trip's costs ............................. 0 F
  To shares ........................................ 0 F

Still open on this trip
  N’Diaye owes ................................. 8 000 F

Jamm, all trips together
  Losses carried forward ........................... 0 F
  Expected from buyers ........................ 20 000 F
  Remainders in the box ............................ 0 F
