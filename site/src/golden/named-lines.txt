Shared Car Agreement (draft, not for signing)

Between Ana, Ben, Cleo and Dev, about our car: Blue Fit.

Ana put in $6,000.00 and expects to drive 150 miles a month.
Ben put in $4,500.00 and expects to drive 420 miles a month.
Cleo put in $4,500.00 and expects to drive 260 miles a month.
Dev put in $3,000.00 and expects to drive 90 miles a month.

OWNERSHIP
1. We own the car in proportion to the money that each of us put in.
2. We split the registration fee and the insurance premium, including any rise in it, by ownership share.
3. We take turns renewing the insurance and registration on time.
4. We take turns changing the title when an owner leaves.

FUEL
5. Whoever drives, owner or guest, pays for the fuel that they use.
6. The owner who had the car last refills a low tank.
7. Whoever is driving, owner or guest, pays any ticket that they get.

REPAIRS
8. We split routine service and the replacement of worn parts by miles driven.
9. Whoever is driving when the car breaks down pays for the repair and the tow, whatever the cause.
10. We take turns taking the car to the shop.

DAMAGE
11. Whoever is driving, owner or guest, pays to repair damage that they cause, or pays the deductible if it's insured.
12. We split damage that nobody can explain equally.
13. The owner who had the car when it was damaged deals with the insurer.
14. Whoever was driving pays for a lost key.

GUEST DRIVERS
15. Any owner may lend the car to a licensed, insured guest.
16. A guest pays for their own fuel, tickets, cleaning and damage.
17. If a guest doesn't pay what they owe, the owner who lent them the car pays it.

LEAVING
18. Until they are bought out, an owner who moves away still shares in every cost that we split.
19. When an owner moves away, the rest of us take turns at any job that was theirs.
20. An owner who leaves is paid their ownership share of what the car is then worth.
21. The rest of us buy out an owner who leaves, and split the price equally.
22. If we sell the car, everyone who still owns part of it divides the money by ownership share.

OUR OWN COSTS AND DUTIES
23. We split the cost of the parking permit by ownership share.
24. We split the cost of tolls by ownership share.
25. We split the cost of a guest's impound fee by ownership share.
26. Ana is responsible for renewing the permit.
27. We take turns washing off the mud.
28. All owners, even one who has moved away, split the insurer's payout by ownership share.

NOT YET AGREED
the tolls go up. EBay fees, $23.50: no term settles this.

WORKED EXAMPLES
These add no terms. They show how the terms above work out, with made-up bills and the miles that we expect to drive. In these examples, a cent that won't divide goes to whoever's share lost the most by rounding, or on a tie to whoever is named first.

The yearly bills arrive
The insurance and the registration both fall due in March. Ana finds the reminders in the glove box.
- Insurance premium, $1,487.15: Ana pays $495.71, Ben pays $371.79, Cleo pays $371.79 and Dev pays $247.86. (terms 1 and 2)
- Registration fee, $212.50: Ana pays $70.83, Ben pays $53.13, Cleo pays $53.12 and Dev pays $35.42. (terms 1 and 2)
- Renewing on time: Whoever's turn it is does it. (term 3)

Back from the coast on fumes
Ben takes the car to the coast, is caught by a speed camera, and parks it at midnight with the fuel light on.
- Fuel, $58.37: Ben pays $58.37. (term 5)
- Ticket, $145.00: Ben pays $145.00. (term 7)
- Refilling the tank: Ben does it. (term 6)

The brakes start to squeal
Cleo hears the brakes squeal. The car needs pads, an oil change and a morning at the shop.
- Routine service, $689.99: Ana pays $112.50, Ben pays $314.99, Cleo pays $195.00 and Dev pays $67.50. (term 8)
- Taking it to the shop: Whoever's turn it is does it. (term 10)

Stranded 90 miles from home
The alternator fails while Dev is on the highway. It's nobody's fault, and it's a long tow home.
- Breakdown repair, $1,140.25: Dev pays $1,140.25. (term 9)
- Tow, $385.00: Dev pays $385.00. (term 9)
- Taking it to the shop: Whoever's turn it is does it. (term 10)

Diesel in the gas tank
Ana fills up with diesel, and the car stops a mile later. Is that a breakdown, or is it damage?
- Draining the tank, $640.10: Ana pays $640.10. (terms 9 and 11)

A crash at the stop sign
Ben runs into the back of a van. Insurance pays for all but the deductible, and next year's premium goes up.
- Deductible, $1,000.00: Ben pays $1,000.00. (term 11)
- Rise in the premium, $316.75: Ana pays $105.58, Ben pays $79.19, Cleo pays $79.19 and Dev pays $52.79. (terms 1 and 2)
- Dealing with the insurer: Ben does it. (term 13)

A scratch that nobody made
A long scratch turns up on the passenger side. Cleo had the car last, and is sure that it was already there.
- Unexplained scratch, $430.01: Ana pays $107.51, Ben pays $107.50, Cleo pays $107.50 and Dev pays $107.50. (term 12)

The key is in the lake
Dev drops the only key off a dock. The dealer has to cut and program a new one.
- Replacement key, $329.00: Dev pays $329.00. (term 14)

A cousin borrows it for the weekend
Ana lends the car to a cousin, who brings it back with less fuel, a parking ticket and a great deal of dog hair.
- Guest's fuel, $41.18: The guest pays $41.18. (terms 5 and 16)
- Guest's ticket, $65.00: The guest pays $65.00. (terms 7 and 16)
- Cleaning, $120.00: The guest pays $120.00. (term 16)

The guest stops answering
A friend of Ben's backs the car into a post, promises to pay, and then stops answering messages.
- Guest's dent, $875.50: Ben pays $875.50. (terms 11, 16 and 17)

A guest dents the door after an owner moves
Ben moved away last month, and hasn't been bought out. Now Cleo's guest opens the door into a pillar.
- Guest's dent, $875.50: The guest pays $875.50. (terms 11 and 16)
- Taking it to the shop: Whoever's turn it is does it. (term 10)
- Dealing with the insurer: Cleo does it. (term 13)

Renewal time, with one owner gone
Cleo has moved across the country, but is still on the title when the insurance comes up for renewal.
- Insurance premium, $1,487.15: Ana pays $495.71, Ben pays $371.79, Cleo pays $371.79 and Dev pays $247.86. (terms 1, 2 and 18)
- Renewing on time: Whoever's turn it is does it. (term 3)

The transmission dies a week after a move
A week after Dev moves away, the transmission gives out. It had been slipping all year.
- Worn-out part, $2,875.33: Ana pays $468.81, Ben pays $1,312.65, Cleo pays $812.59 and Dev pays $281.28. (terms 8 and 18)

An owner wants out
Ana has moved away for good, and wants to be bought out. Someone has to get a name off the title, too. The car is now worth $12,600.00.
- Buyout, $4,200.00: Ben pays $1,400.00, Cleo pays $1,400.00 and Dev pays $1,400.00. (terms 1, 20 and 21)
- Changing the title: Whoever's turn it is does it. (term 4)

Selling the car
Five years on, everyone agrees to sell the car.
- Sale price, $7,200.00: Ana gets $2,400.00, Ben gets $1,800.00, Cleo gets $1,800.00 and Dev gets $1,200.00. (terms 1 and 22)

Our story 1
Ana had the car, and lent it to a guest.
- The parking permit, $100.00: Ana pays $33.33, Ben pays $25.00, Cleo pays $25.00 and Dev pays $16.67. (terms 1 and 23)
- Tolls, $100.00: Ana pays $33.33, Ben pays $25.00, Cleo pays $25.00 and Dev pays $16.67. (terms 1 and 24)
- A guest's impound fee, $100.00: Ana pays $33.33, Ben pays $25.00, Cleo pays $25.00 and Dev pays $16.67. (terms 1 and 25)
- Renewing the permit: Ana does it. (term 26)
- Washing off the mud: Whoever's turn it is does it. (term 27)
- The insurer's payout, $100.00: Ana gets $33.33, Ben gets $25.00, Cleo gets $25.00 and Dev gets $16.67. (terms 1 and 28)
