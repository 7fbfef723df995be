Sheet 1: Jamm, agreement from 2020-03-01

First the catch pays
  Of the fuel ...................................... 90%
  Of the food ...................................... 1/2
  Of other costs .................................. 100%

Of what's left
  Old losses take at most .......................... 1/3

The rest is shared
  The net, off the top ........................... 12.5%
  The engine, off the top .......................... 1/7
  The canoe, beside the crew ................ 1.25 parts
  The crew .............................. by their parts
  Shares are paid in steps of ..................... 25 F
Sheet 2: Ndar Guèdj, agreement from 2020-03-01

First the catch pays
  Of the fuel ..................................... 100%
  Of the food ..................................... 100%
  Of other costs .................................. 100%

Of what's left
  Old losses take at most ......................... 100%

The rest is shared
  The net, off the top .............................. 0%
  The engine, beside the crew .................. 2 parts
  The canoe, beside the crew .................... 1 part
  The crew .............................. by their parts
  Shares are paid in steps of ...................... 1 F
Sheet 3: Jamm, trip of 2020-03-03
Aboard: Moussa, Ibou

Nothing was sold.

Costs for the catch to pay
  Fuel, 90% of 40 001 F ....................... 36 000 F
  Food, 1/2 of 5 003 F ......................... 2 501 F

Cash received ...................................... 0 F
  To this trip's costs ............................. 0 F
  To shares ........................................ 0 F

Still open on this trip
  Loss carried forward ........................ 38 501 F

Jamm, all trips together
  Losses carried forward ...................... 38 501 F
  Expected from buyers ............................. 0 F
  Remainders in the box ............................ 0 F
Sheet 4: Ndar Guèdj, trip of 2020-03-03
Aboard: Samba, Lamine

Sales
  Fatou paid ................................... 4 000 F
  Awa will pay later ........................... 2 500 F

Costs for the catch to pay
  Fuel ......................................... 9 000 F
  Food ......................................... 1 000 F

Cash received .................................. 4 000 F
  To this trip's costs ......................... 4 000 F
  To shares ........................................ 0 F

Still open on this trip
  Loss carried forward ......................... 3 500 F
  Costs waiting for buyers ..................... 2 500 F
  Awa owes ..................................... 2 500 F

Ndar Guèdj, all trips together
  Losses carried forward ....................... 3 500 F
  Expected from buyers ......................... 2 500 F
  Remainders in the box ............................ 0 F
Sheet 5: Jamm, trip of 2020-03-02
Aboard: Moussa, Ibou, Pape, Abdoulaye Diop,
  Souleymane Ndiaye, Cheikh

Sales
  Fatou paid ................................... 9 000 F
  Awa will pay later .......................... 12 000 F
  Ndèye will pay later ......................... 3 000 F
  Ndeye will pay later ........................... 700 F
  AWA will pay later ............................. 500 F

Costs for the catch to pay
  Fuel, 90% of 30 000 F ....................... 27 000 F
  Food, 1/2 of 4 000 F ......................... 2 000 F
  Ice .......................................... 1 500 F

Cash received .................................. 9 000 F
  To this trip's costs ......................... 9 000 F
  To shares ........................................ 0 F

Still open on this trip
  Loss carried forward ......................... 5 300 F
  Costs waiting for buyers .................... 16 200 F
  Awa owes .................................... 12 500 F
  Ndèye owes ................................... 3 000 F
  Ndeye owes ..................................... 700 F

Jamm, all trips together
  Losses carried forward ...................... 43 801 F
  Expected from buyers ........................ 16 200 F
  Remainders in the box ............................ 0 F
Sheet 6: Jamm, agreement from 2020-03-05

First the catch pays
  Of the fuel ..................................... 100%
  Of the food ..................................... 100%
  Of other costs .................................. 100%

Of what's left
  Old losses take at most .......................... 25%

The rest is shared
  The net, off the top ............................. 1/3
  The canoe, off the top ............................ 5%
  The engine, beside the crew ................... 1 part
  The crew .............................. by their parts
  Shares are paid in steps of ...................... 5 F
Sheet 7: Jamm, trip of 2020-03-04
Aboard: Moussa, Pape

Sales
  Fatou paid .................................. 81 234 F
  Awa will pay later ....................... 1 250 000 F

Costs for the catch to pay
  Fuel, 90% of 20 000 F ....................... 18 000 F
  Food, 1/2 of 3 000 F ......................... 1 500 F

Cash received ................................. 81 234 F
  To this trip's costs ........................ 19 500 F
  To the loss of 2020-03-02, sheet 5 ........... 5 300 F
  To the loss of 2020-03-03, sheet 3 .......... 15 278 F
  To shares ................................... 41 156 F
Old losses could take up to 1/3 of 61 734 F.

Shared out .................................... 41 156 F
  The net, 12.5% ............................... 5 125 F
  The engine, 1/7 .............................. 5 875 F
  The canoe, 1.25 parts ....................... 10 025 F
  Moussa, 2 parts ............................. 16 050 F
  Pape, 0.5 parts .............................. 4 000 F
  Remainder, kept in the box ...................... 81 F

Still open on this trip
  Awa owes ................................. 1 250 000 F

Jamm, all trips together
  Losses carried forward ...................... 23 223 F
  Expected from buyers ..................... 1 266 200 F
  Remainders in the box ........................... 81 F
Sheet 8: Jamm, trip of 2020-03-05
Aboard: Ibou, Cheikh

Sales
  Awa will pay later .......................... 60 000 F

Costs for the catch to pay
  Fuel ........................................ 25 000 F
  Food ............................................. 0 F

Cash received ...................................... 0 F
  To this trip's costs ............................. 0 F
  To shares ........................................ 0 F

Still open on this trip
  Costs waiting for buyers .................... 25 000 F
  Awa owes .................................... 60 000 F

Jamm, all trips together
  Losses carried forward ...................... 23 223 F
  Expected from buyers ..................... 1 326 200 F
  Remainders in the box ........................... 81 F
Sheet 9: Jamm, payment of 2020-03-05
awa paid ...................................... 50 001 F

For the trip of 2020-03-02, sheet 5
Aboard: Moussa, Ibou, Pape, Abdoulaye Diop,
  Souleymane Ndiaye, Cheikh

Cash received ................................. 12 500 F
  To this trip's costs ........................ 12 500 F
  To shares ........................................ 0 F

Still open on this trip
  Costs waiting for buyers ..................... 3 700 F
  Ndeye owes ..................................... 700 F
  Ndèye owes ................................... 3 000 F

For the trip of 2020-03-04, sheet 7
Aboard: Moussa, Pape

Cash received ................................. 37 501 F
  To this trip's costs ............................. 0 F
  To the loss of 2020-03-03, sheet 3 .......... 12 500 F
  To shares ................................... 25 001 F
Old losses could take up to 1/3 of 37 501 F.

Remainder from before ............................. 81 F
Shared out .................................... 25 082 F
  The net, 12.5% ............................... 3 125 F
  The engine, 1/7 .............................. 3 575 F
  The canoe, 1.25 parts ........................ 6 100 F
  Moussa, 2 parts .............................. 9 775 F
  Pape, 0.5 parts .............................. 2 450 F
  Remainder, kept in the box ...................... 57 F

Still open on this trip
  Awa owes ................................. 1 212 499 F

Jamm, all trips together
  Losses carried forward ...................... 10 723 F
  Expected from buyers ..................... 1 276 199 F
  Remainders in the box ........................... 57 F
Sheet 10: Jamm, write-off of 2020-03-20
No longer expected from Awa ................... 60 000 F
For the trip of 2020-03-05, sheet 8

Still open on this trip
  Loss carried forward ........................ 25 000 F
  Awa owes, written off ....................... 60 000 F

Jamm, all trips together
  Losses carried forward ...................... 35 723 F
  Expected from buyers ..................... 1 216 199 F
  Remainders in the box ........................... 57 F
CANCELED by sheet 13.

Sheet 11: Jamm, payment of 2020-03-21
Ndèye paid ..................................... 3 000 F

For the trip of 2020-03-02, sheet 5
Aboard: Moussa, Ibou, Pape, Abdoulaye Diop,
  Souleymane Ndiaye, Cheikh

Cash received .................................. 3 000 F
  To this trip's costs ......................... 3 000 F
  To shares ........................................ 0 F

Still open on this trip
  Costs waiting for buyers ....................... 700 F
  Ndeye owes ..................................... 700 F

Jamm, all trips together
  Losses carried forward ...................... 35 723 F
  Expected from buyers ..................... 1 213 199 F
  Remainders in the box ........................... 57 F
Sheet 12: Ndar Guèdj, payment of 2020-03-21
Awa paid ....................................... 2 000 F

For the trip of 2020-03-03, sheet 4
Aboard: Samba, Lamine

Cash received .................................. 2 000 F
  To this trip's costs ......................... 2 000 F
  To shares ........................................ 0 F

Still open on this trip
  Loss carried forward ......................... 3 500 F
  Costs waiting for buyers ....................... 500 F
  Awa owes ....................................... 500 F

Ndar Guèdj, all trips together
  Losses carried forward ....................... 3 500 F
  Expected from buyers ........................... 500 F
  Remainders in the box ............................ 0 F
Sheet 13: Jamm, cancellation of sheet 11
That was the payment of 2020-03-21, 3 000 F from Ndèye.
Any money that was handed out by it has to come back.

Jamm, all trips together
  Losses carried forward ...................... 35 723 F
  Expected from buyers ..................... 1 216 199 F
  Remainders in the box ........................... 57 F
Sheet 14: Jamm, payment of 2020-04-02
Awa paid ...................................... 33 333 F

For the trip of 2020-03-05, sheet 8
Aboard: Ibou, Cheikh

Cash received ................................. 33 333 F
  To this trip's costs ........................ 25 000 F
  To the loss of 2020-03-03, sheet 3 ........... 2 083 F
  To shares .................................... 6 250 F
Old losses could take up to 25% of 8 333 F.

Shared out ..................................... 6 250 F
  The net, 1/3 ................................. 2 080 F
  The engine, 1 part ........................... 1 280 F
  The canoe, 5% .................................. 310 F
  Ibou, 1 part ................................. 1 280 F
  Cheikh, 1 part ............................... 1 280 F
  Remainder, kept in the box ...................... 20 F

Still open on this trip
  Awa owes, written off ....................... 26 667 F

Jamm, all trips together
  Losses carried forward ....................... 8 640 F
  Expected from buyers ..................... 1 216 199 F
  Remainders in the box ........................... 77 F
