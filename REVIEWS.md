# Reviews

The five bugs below have since been fixed, and the owner has settled the questions. README.md says what holds today.

## 2027-01-08, at 2dcf766

Two bugs were found, and each gives a green verdict to a map that goes wrong. The program wasn't changed. All of this was seen on the built site, in Chromium.

### Bugs

**1. A map that pays a supplier twice is called “Sound”, and the page's own repair makes that map.**

- Input: the start “Invoice in” leads to the tasks “Pay supplier” and “Review”. “Pay supplier” leads to the branch ending “Paid”. “Review” leads to the choice “Urgent?”, whose “Yes” goes to “Pay supplier”, and whose “No” goes to the branch ending “Filed”. The page rightly says that “Pay supplier” happens twice. Press “Suggest a repair”, and apply the only one, which has “Yes” call off everything else.
- Right answer: “Pay supplier” still happens twice, so the map isn't sound and that isn't a repair. SPEC.md asks where work happens twice, and the map has no loop, so this isn't rework. README.md's narrower test, that two counters wait at the task together, lets it through, but no owner would call paying twice sound.
- What it did: “Sound. All 15 states were explored, and no run goes wrong.” Yet “Walk through it” plays Invoice in, Pay supplier, Paid, Review, Urgent? → Yes, Pay supplier, Paid, and says “The case has ended cleanly.”

**2. With an ending's fault accepted, a map stays green though it has an endless loop, or a join that waits forever.**

- Input, for a loop: in “Refund”, accept “Refused” leaving work behind. Add the tasks “Chase” and “Wait”, with an arrow from each to the other, and then an arrow from “Explain the refusal” to “Chase”.
- Input, for a join: the start “Order in” leads to the tasks “Ship” and “Check credit”, and to the choice “Pay how?”. “Ship” leads to the ending “Closed”. The choice leads to the task “Card”, and to the branch ending “Cash”. “Card” and “Check credit” lead to the parallel diamond “Ready”, which leads to the branch ending “Booked”. Accept the only fault, that “Closed” leaves work behind.
- Right answer: neither map is green. Work that enters “Chase” can never finish, and after “Cash”, “Ready” never gets its counter. The ticket says that jams and endless loops can't be accepted, and its purpose is that a new fault gets noticed. README.md said that an acceptance never hides another fault. It does say that accepting an ending covers work that's added later, but this work could never finish, however long the ending waited.
- What it did: “Sound, apart from 1 accepted fault … nothing else goes wrong”, with 28 states and with 37. Neither the loop nor the join is reported. Make the accepted ending a branch ending, and the page does say “Wait” repeats forever, and “Ready” waits forever.

### For the owner to decide

- **Should an acceptance cover a fault that gets worse?** In “New hire”, accept all three faults, and add a task “Badge” from “Get ready” to “All set”. The bonus can now be paid three times, and “Badge” can be left undone. The map stays green, and the bonus's card still says “twice”.
- **Should a repair have to mend the accepted faults too?** In the ticket's case 5, the only open fault is the dead end “Send the money”, which an ending would mend. The page says “None of the small changes that were tried makes this map sound.”

### What else was tried, and held

- 400 random maps with call-offs, branch endings and acceptances were opened as files, and compared with a checker written for this review. The verdicts, counts of states, faults, runs' lengths and counts of handoffs agreed. For those that hit the limit of 500, it was checked only that the page said so and didn't go green. That checker found all 52 applied repairs sound. It uses README.md's meanings of the faults, so it shares both bugs.
- Files that were empty, cut short or began with a byte order mark, had bad picks, bad acceptances or a repeated arrow, or had markup and odd characters in their names.
- Two tabs that each accept a fault, full storage, a killed browser, a damaged saved map that's recovered twice, and deleting every map and undoing that.
- A double click on “Accept”, a refused change of kind, keys pressed in the help and in the middle of a drag, and a phone's screen.
- A map of 100 steps, 150 arrows and 12 lanes, at 50,000 states: no check or edit took over 1.5 seconds. The slowest search for repairs took 26 seconds, on a map of 95 steps and 15,716 states.

## 2027-01-08, second review, at 971f12d

This one looked at editing and drawing, with real mouse, key and touch events on the built site, in Chromium. It found three bugs, none of which is a wrong verdict. The program wasn't changed, so the two bugs above are still open.

### Bugs

**1. A click right on an arrow doesn't select it, so Delete then removes something else.**

- Input: in “Purchase”, click “Approved?”. Then click exactly on the line of its “Yes” arrow, and press Delete.
- Right answer: the arrow is selected, and then deleted. README.md and the page both say to click an arrow to change it.
- What it did: the click did nothing, and “Approved?” stayed selected. Delete removed that step and its three arrows. Undo brings them back. Of the map's 15 arrows, none was selected by a click on its line or its head, and all were by a click 3 pixels beside the line. A tap on the line failed too.

**2. Ctrl+Z after adding a step keeps the step, and erases earlier typing somewhere else.**

- Input: in “Purchase”, open Lanes, press “Add a lane” and type “Legal”. Click “Pay the supplier”, press T to add a task, and press Ctrl+Z.
- Right answer: the new task goes, and the lane is still “Legal”. The help gives Ctrl+Z as Undo, and adding the task was the last change.
- What it did: the task stayed, and the lane lost its name and was saved as “Lane 5”. Two more presses didn't remove the task either. The Undo button brings the name back. Likewise, retitle the map “Purchase 2027”, add a task and press Ctrl+Z: the title goes back to “Purchase”. With no earlier typing, the key does nothing.

**3. Two labels of a choice are printed on top of each other.**

- Input: the lanes are Staff, Manager and Finance. Finance has, from the top row down, the start “Claim in”, the task “Review”, the choice “Decision?”, and the tasks “Ask the CFO” and “Refuse it”. Level with the choice are the tasks “Hold it” in Staff and “Pay it” in Manager. The start leads through “Review” to the choice. That has “Approve” to “Pay it”, “Reject” to “Refuse it”, “Defer” to “Hold it” and “Escalate” to “Ask the CFO”. Those four tasks lead to the ending “Done”, in Manager's sixth row.
- Right answer: each label can be read, beside its own arrow. The labels are all that says which outcome leads where, and this map has just eight steps.
- What it did: “Approve” and “Defer” are printed in the same place, and neither can be read. That happened in 7 of 72 random layouts of a four-way choice, and in none of 228 with two or three ways. In one of the three-way ones, “Approve” was printed across the “Defer” arrow.

### For the owner to decide

- **Should keys edit the selected step while the focus is somewhere else?** In “New hire”, click “Find a desk”, click a fault's text in the report, and press Down three times and then Right. The step moves down three rows, and from Facilities to IT. In “Purchase”, click “Write the request”, Tab to “Review the request” and press Delete. It's “Write the request” that goes.
- **Should the page be able to open “Unread maps.json”?** With one saved map damaged, press “Download and dismiss” before “Recover maps”. The undamaged maps are then only in that file, and opening it says “That file isn't a map that was downloaded from this page.”
- **Is a wait of up to 10 seconds all right on a map of five steps?** The start “Invoice due” leads to “Send reminder”, which leads to the branch ending “Reminded” and the choice “Paid?”. “No” goes back to “Send reminder”, and “Yes” to the branch ending “Settled”. It's “Undecided”, which invites a higher limit. At 50,000, the page freezes for 4 to 10 seconds at each check, as when a task is added. With “Settled” an ordinary ending, it takes 0.2 seconds. README.md gives a little over a second for 100 steps.

### What else was tried, and held

- About 6,700 random actions, of which 2,400 changed a map: adding, deleting, dragging, drawing arrows, kinds, lanes, call-offs, accepting, walks, replays, copies, Undo and Redo. After each, the drawn steps and arrows, the fields and any handoff totals on show matched the saved map, and any count of states matched a checker written for this review. Acceptances and picks stayed on their steps, and nothing crashed.
- Arrow keys in the tabs, the divider, the menus and the list of lanes, where those use them, and the signposts of a crowded choice.
- Several edits with storage full, which were all saved by the next edit once there was room. An emoji at a name's limit, and dragging by touch.
