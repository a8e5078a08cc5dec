# Every Wrench Clicked

This page shows why a bolted cover can leak although every wrench clicked. It's for assemblers, who tighten a simulated cover and then see the hidden force in each bolt. It's also for quality engineers, who can find out whether a supplier's written instruction would seal every part. It runs in a browser, with no server behind it.

## Start it

You need Stet, and Node 22.15 or later. Run this in the project's folder, and then open http://127.0.0.1:8080.

    stet run --watch

Stet's pages are experimental, and this one has been tried only in Chromium.

## Tighten a cover

The bench deals you a part whose dirty threads are in random places. These steps come out the same whichever part you get.

1. Choose **Water pump**, and leave the wrench at 24 N·m. Press bolts 1, 2, 3, 4, 5 and 6, once each. The wrench clicks every time.
2. Press **Run the leak test**, wait for the verdict, and press **See why**. The debrief says "After 6 clicks, the water pump cover leaks". It replays the force in every bolt beside a gradual crisscross on the same part, and blames a pinched gasket, dirty threads and bolts that were loosened by their neighbors.
3. Press **Try it with the coach**, which deals a fresh pump and tells you each step.
4. Press **Inspect the threads**, and go through all six with **Next bolt**. Press **Brush it** at the dirty one, and **Done** after the last.
5. Set the wrench to 8 N·m, and pull bolts 1, 4, 2, 5, 3 and 6. Go round in that order once at 16 N·m, and then three times at 24.
6. Run the leak test, and press **See why**. Now the debrief says "After 30 clicks, the water pump cover is sealed", and that its weakest spot had 14.0 kN.

After that, try any order and as many passes as you like. **X-ray** shows the forces as you work, and **Fit a new gasket** starts another try on the same part. A debrief's address holds its whole record, so you can send it to someone else.

## Audit an instruction

An audit tries a written instruction on every part that the bench can deal. It says whether they all seal, offers the least change that would make them, and warns of any damage to the gasket.

1. With the water pump on the bench, press **Audit an instruction**.
2. Give pass 1 a torque of 8, and the order **Crisscross**. Press **Add a pass** three times, and give the new passes 16, 24 and 24 N·m.
3. The page says "Not approved" and "6 of 6 deliveries leak." Its remedy is "To get it approved, brush the dirty threads first."
4. Press **Apply the remedy**, and it says "Approved".

## What is proved, and what is only tested

A proof covers every possible input, and a test covers only those that it tries. The proofs are about the answers that the page works out, by the rules further down. No proof says that the page can't stop with an error.

These are proved:

- **A bolt's clamping force is never negative.**
- **The record is complete, and replaying it gives identical forces.** A cover is always what its recorded steps make of a fresh part. The debrief's replay has every pull in order, with the forces and damage that it left, and ends with the cover as it was on the bench.
- **The seal is judged by force,** whatever the wrench did. The forces and the verdict follow "The model" to the newton, and all that it says follows from those rules is true. Its paragraph on circles is left out. The weakest spot has the least force, and is the first that does.
- **A new gasket has no damage, force or clicks,** and is on the same part, with the same threads clean and inspected.
- **The coach does no harm.** No step that it asks for adds damage, and it calls for the leak test only on a cover that will pass. That holds because it tries the rest of the crisscross on a copy each time. It calls for a new gasket, or says "harmed, but it holds", exactly when its rules say so.
- **A leak is blamed on the faults that are near it.** Each fault that the debrief finds goes under exactly one heading, by its rules, and nothing else is listed. Every leaking spot has a fault at one of its own bolts under "Why it leaks".
- **An instruction is approved exactly when following it on the bench seals a clean part and every delivery,** and the bench deals no other part. Each part gets just the instruction's steps, and every pass pulls each bolt once. The counts of leaks and the worst delivery are right for the deliveries that the audit lists. It finds damage exactly when the instruction would do some, and its figure is the greatest loss.
- **A remedy is offered for just the instructions that aren't approved, and is itself approved,** since each is checked on every part before it's offered. It's the least mix of changes that works, and alters nothing else. The gradual crisscross is offered only if no mix works.
- **A record or an instruction that this version writes reads back the same,** and is refused if it's cut short anywhere or has one byte changed. An instruction is also refused without its size and checksum.

These are only tested:

- **All that the page shows, says, does and stores** is tested by reading it back, beside a separate, slow version of the model and the audit. That includes the examples above, that each press adds its one step to the record, and that the page asks or warns before it loses any work.
- **The crisscross** is tested to seal every part whose gasket is unharmed, so that it's always there as a remedy. Which circles seal, and the order of the bolts in a circle or a crisscross, are tested too.
- **The coach** is tested to get to the end, and so to seal any cover whose gasket it doesn't scrap at once. Working out a fresh crisscross is only tested, and so are the steps that a new gasket keeps and what the coach asks for after one.
- **Finding a debrief's faults** is tested, with their figures. Nothing says that the cover would have sealed without a fault that's blamed.
- **The audit** is tested to read a typed instruction and name its mistakes, to list each delivery once and in the order that settles a tie, and to show its warnings. A script times the slowest audits, with ten passes on 660 axles, which take about 0.5 seconds on the machine that it was written on.
- **A link that's damaged in other ways** is tested to be refused, as when a character is lost or added or two steps are swapped. An audit's address, whole or damaged, is tested never to open as a debrief.
- **The browser's history** is tested by random walks, which check that no saved work is lost and that each button leads where it says.
- **Printing and forced colors** are tested by scripts that read Chromium's pixels, and measure the contrast of each letter in the PDF of every screen and dialog.

Nothing checks how the click sounds, or how the animations move.

## The rules

### The model

The numbers were chosen for teaching, and weren't measured on a real joint. Forces are whole newtons, and every division drops its remainder. These rules are all that's needed to check a verdict by hand.

**A pull** raises its bolt to the setting times 625 N on a clean thread, 400 N on a gritty one or 325 N on a rusty one, so 24 N·m gives 15, 9.6 or 7.8 kN. A bolt that already has that much clicks without turning. The bolts nearby lose a share of what it gained, but never go below 0:

| Cover | Bolts | One place away | Two places away |
|-|-|-|-|
| Water pump | 6 | 20% | 4% |
| Gearbox | 8 | 22% | 6% |
| Rear axle | 12 | 24% | 7% |

**Inspecting or brushing** a bolt takes it out, so it loses its force. The other bolts and the gasket don't change.

**Damage** is worked out under every bolt after each pull, from the forces as they then are.

- The *lean* toward a bolt is the sum of every bolt's force times the cosine of the angle between the two. Take the cosines to three places, and drop the fraction once, at the end.
- The *limit* is 6,500 + 2 × (the sum of all the forces) / (3 × the number of bolts).
- If the pull raised the lean toward a bolt, and that's now over the limit, the gasket there is *pinched* by 3 × (lean − limit) / 4.
- If a bolt has over 18,000, the gasket there is *crushed* by 4 × (force − 18,000).
- The *loss* under a bolt is the worst single pinch or crush that it has ever had, up to 25,000. They don't add up, and they never heal.

**The verdict** looks at two spots for each bolt. A spot's force is never below 0, and the cover seals if every spot has 12,000 or more.

- Under a bolt, it's (the bolt before + 4 × this bolt + the bolt after) / 6, less the loss there.
- Halfway between two bolts, it's (the sum of their forces) × 95 / 200, less (the sum of their losses) / 2.

For example, on a clean gearbox, pull bolt 2 and then bolt 1 at 8 N·m. Bolt 1 has 5,000, and bolt 2 is left with 3,900. The limit is 7,241 and the leans toward them are 7,757 and 7,435, so they're pinched by 387 and 145. The gasket has 3,983 − 387 = 3,596 under bolt 1, and 4,227 − 266 = 3,961 between the two.

Some things follow from those rules:

- A spot under a bolt never has more than the strongest of the three bolts there, and one between two bolts never has more than their average.
- More damage or a looser bolt never raises the force at any spot.
- A cover with any bolt under 5 kN fails. One with an unharmed gasket and every bolt at 13 kN or more passes.
- A pull raises no bolt but its own, and one that turns nothing changes no force and does no damage. A dirty thread gives less force than a clean one at every setting.
- A pull at 28 N·m or less never crushes the gasket. One that leaves every bolt as tight as the one across from it never pinches it.

The crisscross isn't the only sequence that seals. Circles do too if they rise slowly enough, and the more bolts there are, the slower that is. With clean threads, start at some setting, add that much on each circle until you reach 24 N·m, and then go round three more times. That seals the water pump for a rise of 4 to 10 N·m, the gearbox for 4 to 8 and the rear axle for 4 or 5, and not for any larger one.

### A new gasket

**Fit a new gasket** acts on the job that's on the bench, and on nothing else. It's off until a bolt has been pulled on the present gasket, and then stays on even if that bolt is backed out. The old gasket needn't be damaged, and there's no limit on new ones.

The new gasket is unharmed, and every bolt is finger tight, with no force and no click tag. It's a new try, with a record of its own and 0 clicks. That record starts with the inspecting and brushing that's been done, in order and without repeats, so the same threads are clean and the same ones count as inspected.

### The coach

The coach starts from wherever the job has got to, and has a bolt backed out if going on would end badly. On an unharmed gasket, it goes through the whole crisscross. On a new gasket, it asks only for the inspecting and brushing that's still to do, and then starts from the first pull.

On a harmed gasket, it says "harmed, but it holds" and calls for the leak test as soon as the cover would pass. Until then it coaches on if a *fresh crisscross* would seal the cover, and otherwise says to fit a new gasket. A fresh crisscross has every bolt backed out and brushed, and then all five passes.

### The debrief

Every debrief opens by saying where the weakest spot is. On a tie that's the first, going round by rising numbers from the spot under bolt 1.

A *leaking spot* is one under 12 kN. The debrief of a leak lists a fault at a bolt under "Why it leaks" only in these cases:

- "Pinched gasket" or "Crushed gasket": a leaking spot is under that bolt, or halfway to a bolt next to it.
- "Too much torque": that same bolt is listed there for "Crushed gasket".
- Any other fault: that bolt's force is part of a leaking spot's. That's three bolts for a spot under a bolt, and two for a spot between.

The rest go under "Also not by the book", which is left out when it's empty. A fault may be under both, each time with its own bolts and figures. A sealed cover's faults are all in one list, under "It held, but not by the book".

"Back to the bench" or "Back to the audit" goes where it says in one press, however the debrief was reached. Going back from a debrief that an audit has just opened returns to that audit. Once that debrief has been reloaded, its own button leads to the bench, and the browser's Back still leads to the audit.

### The audit

An *instruction* has a cover, whether dirty threads are brushed first, and one to ten passes. Each pass has a whole torque from 4 to 40 N·m, and an order that names every bolt exactly once: a circle rising from bolt 1, the page's crisscross, or numbers typed with spaces or commas. A new audit has the bench's cover, no brushing, and one circle at 24 N·m. A new pass starts as a copy of the last. A mistake is named at its pass, and no results show until it's put right.

The instruction is carried out on a clean part and on every *delivery*, which is each placing of the dirty threads that the bench deals. Brushing takes just the dirty bolts, in rising order, before any pull. The instruction is **approved** if all of these parts seal. Approval is about leaks alone, so an approved instruction may still damage the gasket.

| Cover | Dirty threads | Deliveries |
|-|-|-|
| Water pump | One gritty | 6 |
| Gearbox | One gritty and one rusty | 56 |
| Rear axle | Two gritty and one rusty | 660 |

It shows the clean part's verdict and weakest spot, how many deliveries leak, how many leak at each spot, and the *worst delivery*, whose weakest spot has the least force. On a tie, threads are compared from bolt 1 upward, taking rusty before gritty before clean. The clean part and the worst delivery each open their ordinary debrief.

**It warns of damage** under the verdict, approved or not, if any part that it tries ends with a pinched or crushed gasket. The figure is the greatest loss under any bolt, on the clean part or any delivery. It's rounded down, but never below 0.1 kN. A remedy that would do damage says so too, before it's applied. Damage plays no part in choosing the remedy.

**The remedy** for an instruction that isn't approved is a mix of three kinds of change: brushing first, using the crisscross order in every pass, and repeating the last pass, up to ten passes in all. Of the mixes that would be approved, it has the fewest kinds of change, then the fewest pulls, and then doesn't add brushing. If there's none, the gradual crisscross with brushing is offered. One press applies the remedy, and the browser's Back undoes that.

Any audit appears with its remedy within two seconds. Auditing never touches the work on the bench or the saved leak tests.

### Links

A debrief's address has its record, and an audit's has its instruction, each behind its own size and checksum. **Copy link** gives that address, which is refused if it's been cut short or changed.

While an audit has a mistake, its address has the last valid instruction, and the link can't be copied. A typed order comes back from an address with commas between its numbers. An audit's address is refused without its checksum.

The page's first version wrote records with no size or checksum. Such a link still opens, under a warning that there's no telling whether it's whole. Work and leak tests that it saved in the browser are read with no warning.

### What's kept

Each tab keeps its work in progress until it's closed, through a reload and through its history. Whichever visit Back or Forward returns to, the bench has the tab's latest work on every cover, with the cover and wrench setting last chosen. If another visit has changed any of that, a question, an inspection or a leak test that was left open is closed. A duplicate of a tab starts with its work, and then keeps its own.

If the browser won't save the work, the bench says so, and the browser asks before the page is left. A fresh part or a new gasket asks first, unless the old job is untouched or its record is among the saved leak tests. A saved job that can't be read gives way to a fresh part.

The browser keeps the last twenty leak tests, and whether the sound is muted. A try whose record is the very same as an earlier one's shares its saved leak test. An audit is kept only in its address. Nothing is sent anywhere.

### Phones, forced colors and paper

On a phone 390 pixels wide, nothing scrolls sideways, and the text in the debrief's and the audit's drawings is at least 10 pixels in size. The two replays stay side by side, and their charts show their scale. Their dials have the bolts' numbers, and leave the forces to the bars.

In forced colors and in print, the bars keep their three shares, and the keys under the bars and the dials match what's drawn.

Every screen and dialog prints dark on light, with backgrounds or without. All printed text has a contrast of at least 3 to 1 with what's behind it, except on a control that's turned off. The drawings keep their dark colors, and on Letter or A4 their figures are at least 7 points in size. The bench prints its whole record, however it's scrolled, and an open dialog is printed in place of the page. Printing never changes the work or the screen.

## Limits

- **A pull answers for a lean that was already there.** Backing bolts 3, 4 and 5 out of a finished pump does no harm, but touching up bolt 1 by 289 N then pinches the gasket by 13.8 kN.
- **A record holds steps and no forces,** so a change to the model's rules or numbers changes what old links show.
- **The coach can scrap a gasket that could still be sealed,** by finishing the passes without backing any bolt out, by an extra pass, or above the work order's torque.
- **The audit assumes an exact wrench, and the bench's share of dirty threads.** It says nothing of a wrench that's out of calibration, or of a dirtier part.
- **A checksum catches accidents, and not a forgery.** An old link has none, so if it's been cut between two steps, a sealed cover can be shown to leak.
- **Two tabs that finish a leak test within a few milliseconds may keep only one of the two.**
- **Untested work ends with its tab,** and closing the tab doesn't ask first. A classroom's browser is shared, so the next learner would otherwise find it.
- **A tab that's worked in after a reload or a second visit keeps a spare of its work in local storage,** since Chromium can give an earlier visit an old copy of the tab's own storage. The page never shows it in a new tab, and clears it away on the first visit after it's a day old. Back can still find old work if that storage is full, or the spare has been cleared away. If a tab is duplicated while it's on another site, the second of the two to come back starts from the first one's work.
- **A printed dialog may be followed by blank sheets,** and on paper or the screen, a bubble in the leak test may pass over a bolt's number.

## The code

    stet test              # needs Chromium
    stet test --scripts    # also runs the scripts in test/, which need Python 3
    stet prove
    stet release           # writes the site to site/dist

The page is in site/src. A file's tests and styles are beside it, under the same name. The colors that change on paper are all in site/style.css.

| Files | What they have |
|-|-|
| parts, joint, gasket, seal | The model, and the leak test's verdict |
| assembly, record_text, envelope | The record, its replay, its written form and that form's checksum |
| crisscross, coach, playback, findings | The crisscross's passes, and what the coach and the debrief say |
| instruction, deliveries, audit, remedy | The audit's rules. The debrief's crisscross is an instruction too |
| draft, instruction_text | An instruction as it's typed, and as it's written in an address |
| work, tab_storage, logbook | The tab's jobs and settings, how its visits share them, and the saved leak tests |
| bench, keys, sound | What the learner can do at the bench |
| app, help, way_back, sharing | The page's frame, its help, and the ways between its screens |
| stage, toolbox, pull_list, inspector, leak_test | The bench's views |
| debrief, comparison, force_bars, history_chart, lessons | The debrief's views |
| audit_screen, instruction_form, audit_results, leak_map | The audit's views |
| ring, casting, x_ray, edge_view, wrench, thread_picture | The drawings |
| units, result_badge | How figures, lists and verdicts are shown |
| by_hand.tests, audit_by_hand.tests | The slow model, and the tests' own bolt orders and rounding. They mustn't call the page's code |
| helpers.tests, page_helpers.tests | The steps that tests share |
| readme.tests, new_gasket.tests, whole_page.tests | Tests that follow a job across the page |

The scripts in test/ try the built site in Chromium.

| Files | What they do |
|-|-|
| visits.py, slowest_audits.py | Walk through a tab's history, and time the audit |
| colors.py, printed_cases.py, printed_screens.py | Check forced colors and printing |
| chromium.py, screens.py, printout.py | Drive the browser, open each screen and read a PDF, for the others |

It uses Stet's look, dialogs, tabs, toasts, shortcuts, icons and data table. It leaves out extra/undo, since a real pull can't be taken back and the record has to be complete, and extra/zoomable, since each picture fits the screen. It has no tooltips, since a phone can't hover and the explanations are on the page. The record of steps is a run of small labels and the bars are a chart, so neither is a data table. An audit's passes are a form's fields, with nothing to sort or filter and no need to be moved, so they use neither the data table nor extra/sortable.
