# Reviews

## 2027-01-09, at 2f2a3df

One bug was found. Everything here was seen in Chromium. "The ready form" is the starting form of
TICKET.md's cases, which site/src/golden/ready-form.json holds.

### Bug: a guest's crash is charged to the owner, under a term that says the guest pays

**Input.** In the ready form:
1. Change damage to "The driver, premiums too". In "A crash at the stop sign", choose that answer
   for the rise in the premium.
2. Add "A guest crashes", with the story "A guest hits a wall.", the form's "Guest's dent" at $900,
   the form's "Rise in the premium" at $300, and "The guest pays".

**Right answer.** The guest pays the $300. Term 11 is "Whoever is driving, owner or guest, pays the
repair or deductible for damage that they cause, and any rise in the premium.", the only damage in
the situation is the guest's, and README.md says that the examples do what the terms say. Failing
that, the page has to ask who was driving, or say that this line is only for an owner's crash.

**What it did.** It says "Ready to sign.", with this worked example:

    A guest hits a wall. Ana had the car, and lent it to a guest.
    Guest's dent, $900.00: The guest pays $900.00. (terms 11 and 17)
    Rise in the premium, $300.00: Ana pays $300.00. (terms 11 and 15)

The only hint is "Ana had the car". The line is offered as "a rise in the premium after a crash",
whereas the fuel, ticket and deductible lines say "an owner's". Add the form's "Tow" at $200, and
Ana pays that too, under "Whoever is driving when the car breaks down pays for the repair and the
tow, whatever the cause."

### For the owner to decide

These look deliberate, and all but the last are in README.md in some form, but each could hurt.

- **A correction throws away unsaved changes, with no notice.** In "Change this situation", type a
  story and a new bill, press Back, and correct one of its lines. The editor has lost both. If it's
  open in another tab, they vanish there too. By the tests, undoing the correction brings them back.
- **Terms that the page can't compare can be signed.** A line named "gas", split equally, is "Ready
  to sign." beside "Whoever drives… pays for the fuel that they use.", with no warning. The written
  term "Ben pays all of the insurance." is too, beside term 2, though the page does say to check it.
- **A guest's unpaid ticket can be nobody's.** Change damage to "Everyone equally", choose that
  answer for the guest's dent and the wrong fuel, and clear "What if a guest won't pay?". It's ready
  to sign, with guests still owing their fuel, tickets and cleaning. The form's one story with a
  guest who won't pay is about damage.
- **A kind can be refused,** though TICKET.md allows the change without conditions. Tolls can't
  become a cost of having the car under "Whoever was driving pays for tolls." The refusal says to
  change the term first, which leads to the next point.
- **"Change the term" renumbers our terms.** Changing the permit's term swapped it with the one for
  renewing the permit. A written term that cites either by its number then points at the other, with
  no notice.

### Tried, and found right

- 1,200 bills on 40 drawn forms, against separate exact arithmetic: two to six neighbors, ties, the
  $500 limit, and figures from a cent to the limits. Every share matched to the cent.
- Corrections on a phone's screen, to names that were taken, invisible, too long, emoji, Hebrew or
  markup. The ticket's case 4, and Undo and Redo with a half-made situation.
- 31 odd ways to type money. Double clicks on Remove, Take out and Save. Back in the middle of an
  entry. Odd addresses, and "What if…" on a story with %, # and line breaks, across a reload.
- Files that were cut short, doubled or doctored, all refused. "Start over" and its Undo. Full
  storage, which gets a notice. A PDF printed in dark mode, whose text is dark on white.
- The largest form, with six neighbors and 120 named lines. It opens in about a second, and a
  correction takes under half a second.
