# Reviews

## 2027-01-08, at d275803

Two bugs, both with the browser's Back. No wrong force, verdict or audit was found.

### What was tried

All of it was in the built site, in Chromium, beside a separate model written from README.md.

- 900 random pulls, settings, inspections, brushings and reloads on the three covers, with 77 new gaskets. The forces, damage, threads, counts and the coach's call for a gasket all agreed.
- 60 random audits, with each remedy applied and undone. Their figures agreed, and the slowest took 0.6 seconds. Odd torques and typed orders were read properly, or named as mistakes.
- Double clicks, keys under each dialog, a question left open across Forward, blocked storage, two tabs, malformed links, a link of 5,000 pulls, and windows from 320 to 1280 pixels wide.
- In the separate model alone: which circles seal, and one stray pull at every point of the crisscross.

### Bugs

**1. Going Back to an earlier visit in the same tab loses the later work, on every cover, with no warning.**

1. Open the page, and pull the gearbox's bolt 1.
2. In that tab, go to another site, and then enter the page's address again. The pull is still there.
3. Pull bolts 5, 3 and 7. Change to the water pump, and pull its bolt 2.
4. Press the browser's Back twice, to the first visit. Pull bolt 2, and reload.

*Right:* after Back, the bench has all the tab's work, which is four pulls on the gearbox and one on the pump. README.md says that a tab keeps its work "until it's closed", and SPEC.md that the complete order of pulls is recorded.

*Seen:* after Back, the gearbox has only "1 at 24". After the pull and the reload it has "1 at 24" and "2 at 24", and the pump has nothing. The other four pulls are gone for good. Just changing covers after Back loses them too. One Back is enough if step 2 is instead opening a shared debrief whose link has a query, as in `?from=mail#…`, and pressing "Back to the bench".

**2. A debrief's "Back to the bench" can open the audit.** Nothing is lost.

1. From the bench, press "Audit an instruction" and "Debrief the worst delivery", and reload.
2. Press "Try it with the coach", and then the browser's Back.
3. Press the debrief's "Back to the bench".

*Right:* the bench. The button says so, and README.md says that once such a debrief is reloaded, "its own button leads to the bench".

*Seen:* "Audit a work instruction". It also happens with no reload, if the debrief is opened from the audit by "How it works" and "Watch a typical cover fail".

### For the owner to decide

Each of these follows README.md, and each was seen.

- **The coach can say "the crisscross won't seal it" when finishing the crisscross would.** On a brushed pump, make the first 16 pulls of the gradual crisscross, and then pull bolt 3 at 30 N·m. The coach calls for a new gasket. Make the remaining 14 pulls anyway, and the cover is sealed with 12,769 N. The coach judges only by starting over, which gives 11,933 N. It needn't take too much torque: on a brushed gearbox, pull 1, 5, 3, 7 and 2 at 8 N·m and bolt 1 at 24, and the rest of the crisscross seals it with 12,017 N. Should it try the remaining pulls too, or say "a fresh crisscross"? README.md's summary of this proof said too much, and has been corrected.
- **A small touch-up can ruin a gasket.** Back bolts 3, 4 and 5 out of a finished pump, and pull bolt 1 at 24 N·m. The gasket loses 13.8 kN for good, though backing them out did no harm.
- **A link with no checksum can show a sealed cover as leaking.** A clean pump's crisscross, cut after 18 pulls, opens as a leak, under the warning.
- **Closing a tab loses its untested work,** without asking.
- **Two tabs that finish a leak test at the same moment can lose one of the two.** That happened in 2 of 13 tries, and in none of 8 that were a tenth of a second apart.
