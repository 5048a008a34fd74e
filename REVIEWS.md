# Reviews

## 2027-01-08, at 2dcf766

Two bugs were found, and each gives a green verdict to a map that goes wrong. The program wasn't changed. All of this was seen on the built site, in Chromium.

### Bugs

**1. A map that pays a supplier twice is called “Sound”, and the page's own repair makes that map.**

- Input: the start “Invoice in” leads to the tasks “Pay supplier” and “Review”. “Pay supplier” leads to the branch ending “Paid”. “Review” leads to the choice “Urgent?”, whose “Yes” goes to “Pay supplier”, and whose “No” goes to the branch ending “Filed”. The page rightly says that “Pay supplier” happens twice. Press “Suggest a repair”, and apply the only one, which has “Yes” call off everything else.
- Right answer: “Pay supplier” still happens twice, so the map isn't sound and that isn't a repair. SPEC.md asks where work happens twice, and the map has no loop, so this isn't rework. README.md's narrower test, that two counters wait at the task together, lets it through, but no owner would call paying twice sound.
- What it did: “Sound. All 15 states were explored, and no run goes wrong.” Yet “Walk through it” plays Invoice in, Pay supplier, Paid, Review, Urgent? → Yes, Pay supplier, Paid, and says “The case has ended cleanly.”

**2. With an ending's fault accepted, a map stays green though it has an endless loop, or a join that waits forever.**

- Input, for a loop: in “Refund”, accept “Refused” leaving work behind. Add the tasks “Chase” and “Wait”, with an arrow from each to the other, and then an arrow from “Explain the refusal” to “Chase”.
- Input, for a join: the start “Order in” leads to the tasks “Ship” and “Check credit”, and to the choice “Pay how?”. “Ship” leads to the ending “Closed”. The choice leads to the task “Card”, and to the branch ending “Cash”. “Card” and “Check credit” lead to the parallel diamond “Ready”, which leads to the branch ending “Booked”. Accept the only fault, that “Closed” leaves work behind.
- Right answer: neither map is green. Work that enters “Chase” can never finish, and after “Cash”, “Ready” never gets its counter. The ticket says that jams and endless loops can't be accepted, and its purpose is that a new fault gets noticed. README.md said that an acceptance never hides another fault. It does say that accepting an ending covers work that's added later, but this work could never finish, however long the ending waited.
- What it did: “Sound, apart from 1 accepted fault … nothing else goes wrong”, with 28 states and with 37. Neither the loop nor the join is reported. Make the accepted ending a branch ending, and the page does say “Wait” repeats forever, and “Ready” waits forever.

### For the owner to decide

- **Should an acceptance cover a fault that gets worse?** In “New hire”, accept all three faults, and add a task “Badge” from “Get ready” to “All set”. The bonus can now be paid three times, and “Badge” can be left undone. The map stays green, and the bonus's card still says “twice”.
- **Should a repair have to mend the accepted faults too?** In the ticket's case 5, the only open fault is the dead end “Send the money”, which an ending would mend. The page says “None of the small changes that were tried makes this map sound.”

### What else was tried, and held

- 400 random maps with call-offs, branch endings and acceptances were opened as files, and compared with a checker written for this review. The verdicts, counts of states, faults, runs' lengths and counts of handoffs agreed. For those that hit the limit of 500, it was checked only that the page said so and didn't go green. That checker found all 52 applied repairs sound. It uses README.md's meanings of the faults, so it shares both bugs.
- Files that were empty, cut short or began with a byte order mark, had bad picks, bad acceptances or a repeated arrow, or had markup and odd characters in their names.
- Two tabs that each accept a fault, full storage, a killed browser, a damaged saved map that's recovered twice, and deleting every map and undoing that.
- A double click on “Accept”, a refused change of kind, keys pressed in the help and in the middle of a drag, and a phone's screen.
- A map of 100 steps, 150 arrows and 12 lanes, at 50,000 states: no check or edit took over 1.5 seconds. The slowest search for repairs took 26 seconds, on a map of 95 steps and 15,716 states.
