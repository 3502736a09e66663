# Reviews

## 2027-01-09, at 2f2a3df

One bug was found. Everything here was seen in Chromium. "The ready form" is the starting form of
TICKET.md's cases, which site/src/golden/ready-form.json holds.

### Bug: a guest's crash is charged to the owner, under a term that says the guest pays

**Input.** In the ready form:
1. Change damage to "The driver, premiums too". In "A crash at the stop sign", choose that answer
   for the rise in the premium.
2. Add "A guest crashes", with the story "A guest hits a wall.", the form's "Guest's dent" at $900,
   the form's "Rise in the premium" at $300, and "The guest pays".

**Right answer.** The guest pays the $300. Term 11 is "Whoever is driving, owner or guest, pays the
repair or deductible for damage that they cause, and any rise in the premium.", the only damage in
the situation is the guest's, and README.md says that the examples do what the terms say. Failing
that, the page has to ask who was driving, or say that this line is only for an owner's crash.

**What it did.** It says "Ready to sign.", with this worked example:

    A guest hits a wall. Ana had the car, and lent it to a guest.
    Guest's dent, $900.00: The guest pays $900.00. (terms 11 and 17)
    Rise in the premium, $300.00: Ana pays $300.00. (terms 11 and 15)

The only hint is "Ana had the car". The line is offered as "a rise in the premium after a crash",
whereas the fuel, ticket and deductible lines say "an owner's". Add the form's "Tow" at $200, and
Ana pays that too, under "Whoever is driving when the car breaks down pays for the repair and the
tow, whatever the cause."

### For the owner to decide

These look deliberate, and all but the last are in README.md in some form, but each could hurt.

- **A correction throws away unsaved changes, with no notice.** In "Change this situation", type a
  story and a new bill, press Back, and correct one of its lines. The editor has lost both. If it's
  open in another tab, they vanish there too. By the tests, undoing the correction brings them back.
- **Terms that the page can't compare can be signed.** A line named "gas", split equally, is "Ready
  to sign." beside "Whoever drives… pays for the fuel that they use.", with no warning. The written
  term "Ben pays all of the insurance." is too, beside term 2, though the page does say to check it.
- **A guest's unpaid ticket can be nobody's.** Change damage to "Everyone equally", choose that
  answer for the guest's dent and the wrong fuel, and clear "What if a guest won't pay?". It's ready
  to sign, with guests still owing their fuel, tickets and cleaning. The form's one story with a
  guest who won't pay is about damage.
- **A kind can be refused,** though TICKET.md allows the change without conditions. Tolls can't
  become a cost of having the car under "Whoever was driving pays for tolls." The refusal says to
  change the term first, which leads to the next point.
- **"Change the term" renumbers our terms.** Changing the permit's term swapped it with the one for
  renewing the permit. A written term that cites either by its number then points at the other, with
  no notice.

### Tried, and found right

- 1,200 bills on 40 drawn forms, against separate exact arithmetic: two to six neighbors, ties, the
  $500 limit, and figures from a cent to the limits. Every share matched to the cent.
- Corrections on a phone's screen, to names that were taken, invisible, too long, emoji, Hebrew or
  markup. The ticket's case 4, and Undo and Redo with a half-made situation.
- 31 odd ways to type money. Double clicks on Remove, Take out and Save. Back in the middle of an
  entry. Odd addresses, and "What if…" on a story with %, # and line breaks, across a reload.
- Files that were cut short, doubled or doctored, all refused. "Start over" and its Undo. Full
  storage, which gets a notice. A PDF printed in dark mode, whose text is dark on white.
- The largest form, with six neighbors and 120 named lines. It opens in about a second, and a
  correction takes under half a second.

## 2027-01-09, a second review, at 6497148

Three bugs were found, all in the released page in Chromium. The code is as it was at the first
review, whose bug hasn't been fixed yet.

### Bug 1: a tow is split under the very term that leaves it out

**Input.** In the ready form:
1. Change "Who pays when the car breaks down?" to "By miles driven". Term 9 is now "We split the
   repair and the tow after a breakdown by miles driven, unless a driver's mistake caused it."
2. Add "Diesel, and a tow", with the form's "Draining the tank" at $640 and its "Tow" at $385.

**Right answer.** The tow is a gap, which stops the signing. README.md says that the wrong fuel is a
breakdown that a driver's mistake caused, so term 9 leaves this tow out, and no other term mentions
a tow. The lines alone show the mistake, with no need to read a story.

**What it did.** It says "Ready to sign.", and offers no term for the tow. The example leaves term 9
out of the repair, and then charges the other three $322.23 under it for the tow:

    Draining the tank, $640.00: Ana pays $640.00. (term 11)
    Tow, $385.00: Ana pays $62.77, Ben pays $175.76, Cleo pays $108.81 and Dev pays $37.66. (term 9)

It's like the guest's crash above, but has no guest, and README.md doesn't list it as not covered.

### Bug 2: an added term can contradict an answer, and nobody has to choose

**Input.** In the ready form, clear "Who pays when the car breaks down?". In "Stranded 90 miles from
home", add "We split the cost of the repair after a breakdown equally.", and the same for the tow.

**Right answer.** "Diesel in the gas tank" is a contradiction. By README.md the wrong fuel is both a
breakdown and damage, so term 10 splits its repair, with no exception, and term 12 gives it to the
driver. SPEC.md says that the neighbors must choose. The button says "Add a term for just this", but
the sentence that they sign has no such limit.

**What it did.** It says "Ready to sign.", with "Draining the tank, $640.10: Ana pays $640.10. (term
12)". Under term 10 she'd pay $160.03.

**The premium does the same.** In the ready form, change damage to "The driver, premiums too", and
clear "Who pays for insurance and registration?". In "The yearly bills arrive", add "We split the
cost of the insurance premium equally.", and the same for the fee. README.md says that a rise is
part of the premium, yet it's ready to sign, with "Rise in the premium, $316.75: Ben pays $316.75."

### Bug 3: a double click removes two lines, and Undo takes back an answer in their place

**Input.** In the ready form, change refilling to "Take turns". Without reloading, begin a situation
with three new lines: "the permit" at $180, "the visitor pass" at $25 and "the garage" at $90.
Double-click "Remove line 1". Then press Undo.

**Right answer.** Only the permit goes, as only one neighbor does on a double click. Undo brings it
back, or at least doesn't change a term unseen.

**What it did.** The visitor pass goes too, and has to be typed again. Undo changes nothing in the
editor and gives no notice, but the refilling term is back to "The owner who had the car last refills
a low tank.", and the form is ready to sign. "Change this situation" loses two lines as well, though
there Cancel brings them back.

### For the owner to decide

- **A removed neighbor stays in a written term, though the notice says otherwise.** Give Dev the shop
  run, write "Dev keeps the spare key.", and remove Dev. The notice is "The terms that named Dev have
  been taken out too." Once the shop run is answered again, that term is on a paper for the other
  three to sign, with only the usual reminder to check it.
- **Worn brake pads are charged to a mover who's "left out".** Pick "Only those who stay" for late
  wear, choose it for the transmission, and keep "The brakes start to squeal" with Ben moved away. Ben
  pays $314.99 of it as routine service, beside "If a part wears out after an owner moves away… That
  owner is left out, whatever else they still pay."
- **The transmission isn't a breakdown,** says README.md, but the paper doesn't. The ready form splits
  its $2,875.33 by miles, beside a term that gives a breakdown to the driver "whatever the cause".
- **"Take out" on one choice can take two.** Choose one answer over two others for the guest's dent.
  They're listed as two choices with a button each, and either button removes both, with no notice.
- **A neighbor who expects 0 miles can leave a gap that no added term closes.** With just Ana at 0 and
  Ben, service by miles, and a mover who stops paying, Ben's move asks for a figure, though only Ana
  is left to pay. They have to change an answer or make up some miles.

### Tried, and found right

- 4,200 random clicks and entries, in six runs, with no error. After each run, the paper was the same
  after a reload and from a link, and its shares added up.
- Changes from two tabs, one of them frozen or brought back by Back. A saved form that can't be read,
  which gets a notice and isn't overwritten without a copy. Losing the network after the first screen.
- Opening the same file twice, cancelling that, and undoing it. A link that's cut short or has a full
  stop after it, which is refused. Copy and Download give the same text.
- Typing in the middle of a name, a Japanese input method, and a German browser's decimal comma.
- "What if…" with Back between stories and kept versions. "Settled bills" sorted, and across an Undo
  that brings a neighbor back. Double clicks on Next and "Use this one". Printing with a notice up.
- Nine screens at 320 pixels wide with six neighbors and the longest names, none of which overflows,
  and adding a term on a phone that's on its side.
