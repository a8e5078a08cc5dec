# Reviews

## 2027-01-08, at d275803

Two bugs, both with the browser's Back. No wrong force, verdict or audit was found.

### What was tried

All of it was in the built site, in Chromium, beside a separate model written from README.md.

- 900 random pulls, settings, inspections, brushings and reloads on the three covers, with 77 new gaskets. The forces, damage, threads, counts and the coach's call for a gasket all agreed.
- 60 random audits, with each remedy applied and undone. Their figures agreed, and the slowest took 0.6 seconds. Odd torques and typed orders were read properly, or named as mistakes.
- Double clicks, keys under each dialog, a question left open across Forward, blocked storage, two tabs, malformed links, a link of 5,000 pulls, and windows from 320 to 1280 pixels wide.
- In the separate model alone: which circles seal, and one stray pull at every point of the crisscross.

### Bugs

**1. Going Back to an earlier visit in the same tab loses the later work, on every cover, with no warning.**

1. Open the page, and pull the gearbox's bolt 1.
2. In that tab, go to another site, and then enter the page's address again. The pull is still there.
3. Pull bolts 5, 3 and 7. Change to the water pump, and pull its bolt 2.
4. Press the browser's Back twice, to the first visit. Pull bolt 2, and reload.

*Right:* after Back, the bench has all the tab's work, which is four pulls on the gearbox and one on the pump. README.md says that a tab keeps its work "until it's closed", and SPEC.md that the complete order of pulls is recorded.

*Seen:* after Back, the gearbox has only "1 at 24". After the pull and the reload it has "1 at 24" and "2 at 24", and the pump has nothing. The other four pulls are gone for good. Just changing covers after Back loses them too. One Back is enough if step 2 is instead opening a shared debrief whose link has a query, as in `?from=mail#…`, and pressing "Back to the bench".

**2. A debrief's "Back to the bench" can open the audit.** Nothing is lost.

1. From the bench, press "Audit an instruction" and "Debrief the worst delivery", and reload.
2. Press "Try it with the coach", and then the browser's Back.
3. Press the debrief's "Back to the bench".

*Right:* the bench. The button says so, and README.md says that once such a debrief is reloaded, "its own button leads to the bench".

*Seen:* "Audit a work instruction". It also happens with no reload, if the debrief is opened from the audit by "How it works" and "Watch a typical cover fail".

### For the owner to decide

Each of these follows README.md, and each was seen.

- **The coach can say "the crisscross won't seal it" when finishing the crisscross would.** On a brushed pump, make the first 16 pulls of the gradual crisscross, and then pull bolt 3 at 30 N·m. The coach calls for a new gasket. Make the remaining 14 pulls anyway, and the cover is sealed with 12,769 N. The coach judges only by starting over, which gives 11,933 N. It needn't take too much torque: on a brushed gearbox, pull 1, 5, 3, 7 and 2 at 8 N·m and bolt 1 at 24, and the rest of the crisscross seals it with 12,017 N. Should it try the remaining pulls too, or say "a fresh crisscross"? README.md's summary of this proof said too much, and has been corrected.
- **A small touch-up can ruin a gasket.** Back bolts 3, 4 and 5 out of a finished pump, and pull bolt 1 at 24 N·m. The gasket loses 13.8 kN for good, though backing them out did no harm.
- **A link with no checksum can show a sealed cover as leaking.** A clean pump's crisscross, cut after 18 pulls, opens as a leak, under the warning.
- **Closing a tab loses its untested work,** without asking.
- **Two tabs that finish a leak test at the same moment can lose one of the two.** That happened in 2 of 13 tries, and in none of 8 that were a tenth of a second apart.

## 2027-01-09, at 5ba5902

One small bug, which is a wider form of bug 2 above. No wrong force, verdict, fault or advice was found. The code hasn't changed since the last review, so both of its bugs are still open.

### What was tried

This looked where the last review didn't. All of it was in the built site, in Chromium, beside a new separate model.

- 250 random debriefs, 59 of them sealed, at every one of their 11,250 frames. Both replays' forces agreed, and so did the learner's damage marks, the weakest force, and each fault's bolts and figure.
- Obeying the coach to the end from 75 half-done jobs with stray pulls and backed-out bolts. Each one sealed with no new damage, 24 of them on a new gasket.
- 600 random edits of the audit's form, checking its fields and address after each, and leaving it straight after quick typing.
- 720 random moves between the screens, with Back, Forward, pasted links and dialogs left open.
- 22 leak tests in a row, sorting the saved ones by each column, and closing a test early.
- Keys with the focus on a slider, a switch or a tab, Caps Lock, the number pad, other layouts and a held Enter. Double clicks and taps on the buttons that close over the cover, at seven window sizes. A phone on its side, printing, and forced colors.

### Bug

**3. A debrief's "Back to the bench" can open another debrief.** No audit is involved, so a cure for just the steps of bug 2 would miss it. Nothing is lost, and a second press reaches the bench.

1. Pull the gearbox's bolt 1, run the leak test, and press "See why".
2. Press "How it works", and "Watch a typical cover fail".
3. Press "Try it with the coach", and then the browser's Back.
4. Press "Back to the bench".

*Right:* the bench, as the button says.

*Seen:* the debrief of step 1, "After 1 click, the gearbox cover leaks". It also happens if steps 1 and 2 are instead opening two shared debriefs, one after the other, in the same tab.

### For the owner to decide

None of these breaks a rule in README.md, and each was seen.

- **The audit approves, and its remedy recommends, instructions that damage every gasket.** Audit an unbrushed gearbox with circles at 16 and 24 N·m, and apply the remedy. It's "Approved", though the gasket is pinched by 2.0 kN. With circles at 28 and 31 N·m, the remedy is approved with the gasket pinched by 7.1 kN and crushed under all eight bolts, at 7 N·m over the work order. Only the debrief mentions the damage. Should the audit, which is said to tell whether an instruction is "safe"?
- **An approval may have almost no margin.** The page does say that it assumes an exact wrench and the bench's share of dirt.
  - For an unbrushed axle with crisscross passes at 8, 16, 24 and 24 N·m, the remedy is only to brush, and is approved with 12.1 kN. With the last two passes at 23 N·m, a clean axle leaks at 11.7 kN.
  - An unbrushed pump with crisscross passes at 8, 16, 28, 28 and 28 N·m is approved. If its one dirty thread is rusty and not gritty, it leaks at 11.6 kN.
- **An audit with a mistake loses what's been entered since, without asking.** Type an order that misses a bolt, add nine passes, press "Back to the bench", and go Back. There's one pass, a circle. The "last valid instruction" can also be one that nobody meant: type a torque of 45 and reload, and it's 4.
- **"Less to spare" can head a cover that has more force than the book's.** A clean gearbox with crisscross passes at 8, 16, 26, 26 and 26 N·m has 14.9 kN and no damage, against the gradual crisscross's 13.8. Its debrief says "It held, but with less to spare than it should have". The fault under that does explain that it means the margin before a crush.
- **The debrief's bars are blank in forced colors, and when it's printed without backgrounds.** The figures stay, but nothing shows each bolt's share that was lost to its neighbors or in its thread.
