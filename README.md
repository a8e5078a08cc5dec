# Every Wrench Clicked

A page that shows assemblers why a bolted cover can leak although every wrench clicked.

Choose a cover, inspect its threads, set the wrench, and press the bolts in any order and as many passes as you like. Then run the leak test. The debrief replays the hidden force in every bolt beside a gradual crisscross on the same part, and says what went wrong. **X-ray** shows the forces as you work, and **Coach** talks you through the crisscross, from wherever you've got to. A debrief's address holds its whole record, so it can be sent to someone else. **Fit a new gasket** starts another try on the same part.

**Audit an instruction** is for a quality engineer. It tries a supplier's written instruction on every part that the bench can deal, says whether they all seal, and offers the least change that would make them. It also warns of any damage to the gasket.

    stet run --watch    # serves it at http://127.0.0.1:8080
    stet test           # needs Node 22.15 or later, and Chromium, and with --scripts, Python 3
    stet prove
    stet release        # writes the site to site/dist

It's written in Stet, whose pages are experimental. It has been tried only in Chromium.

## The model

The numbers were chosen for teaching, and weren't measured on a real joint. Forces are whole newtons, and every division drops its remainder. These rules are all that's needed to check a verdict by hand.

**A pull** raises its bolt to the setting times 625 N on a clean thread, 400 N on a gritty one or 325 N on a rusty one, so 24 N·m gives 15, 9.6 or 7.8 kN. A bolt that already has that much clicks without turning. The bolts nearby lose a share of what it gained, but never go below 0:

| Cover | Bolts | One place away | Two places away |
|-|-|-|-|
| Water pump | 6 | 20% | 4% |
| Gearbox | 8 | 22% | 6% |
| Rear axle | 12 | 24% | 7% |

**Inspecting or brushing** a bolt takes it out, so it loses its force. The other bolts and the gasket don't change.

**Damage** is worked out under every bolt after each pull, from the forces as they then are.

- The *lean* toward a bolt is the sum of every bolt's force times the cosine of the angle between the two. Take the cosines to three places, and drop the fraction once, at the end.
- The *limit* is 6,500 + 2 × (the sum of all the forces) / (3 × the number of bolts).
- If the pull raised the lean toward a bolt, and that's now over the limit, the gasket there is *pinched* by 3 × (lean − limit) / 4.
- If a bolt has over 18,000, the gasket there is *crushed* by 4 × (force − 18,000).
- The *loss* under a bolt is the worst single pinch or crush that it has ever had, up to 25,000. They don't add up, and they never heal.

**The verdict** looks at two spots for each bolt. A spot's force is never below 0, and the cover seals if every spot has 12,000 or more.

- Under a bolt, it's (the bolt before + 4 × this bolt + the bolt after) / 6, less the loss there.
- Halfway between two bolts, it's (the sum of their forces) × 95 / 200, less (the sum of their losses) / 2.

For example, on a clean gearbox, pull bolt 2 and then bolt 1 at 8 N·m. Bolt 1 has 5,000, and bolt 2 is left with 3,900. The limit is 7,241 and the leans toward them are 7,757 and 7,435, so they're pinched by 387 and 145. The gasket has 3,983 − 387 = 3,596 under bolt 1, and 4,227 − 266 = 3,961 between the two.

The crisscross isn't the only sequence that seals. Circles do too if they rise slowly enough, and the more bolts there are, the slower that is. With clean threads, start at some setting, add that much on each circle until you reach 24 N·m, and then go round three more times. That seals the water pump for a rise of 4 to 10 N·m, the gearbox for 4 to 8 and the rear axle for 4 or 5, and not for any larger one.

## A new gasket

**Fit a new gasket** acts on the cover that's on the bench. It's off until a bolt has been pulled on the present gasket, and then stays on even if that bolt is backed out. The old gasket needn't be damaged, and there's no limit on new ones.

- The new gasket is unharmed, and every bolt is finger tight, with no force and no click tag.
- No thread is cleaned or dirtied, and just those that were inspected still count as inspected.
- It's a new try, with a record of its own and 0 clicks. That record starts with the inspecting and brushing that's been done, in order and without repeats, and has none of the old pulls.
- The wrench's setting, Coach, X-ray, the other covers and the saved leak tests stay as they are.

The old pulls would be lost if their record isn't among the saved leak tests, so it then asks first, as a fresh part does. A try whose record is the very same as an earlier one's shares its saved leak test.

## The coach and the debrief

On an unharmed gasket, the coach goes through the whole crisscross. On a harmed one, it calls for the leak test as soon as the cover would pass. Until then it coaches on if a *fresh crisscross* would seal the cover, and otherwise says to fit a new gasket. A fresh crisscross has every bolt backed out and brushed, and then all five passes. A gasket that it would scrap can sometimes still be sealed, by finishing the passes without backing any bolt out, by an extra pass, or above the work order's torque. On a new gasket it asks only for the inspecting and brushing that's still to do, and then starts the crisscross from its first pull.

Every debrief opens by saying where the weakest spot is. On a tie that's the first, going round by rising numbers from the spot under bolt 1.

A *leaking spot* is one under 12 kN. The debrief of a leak lists a fault at a bolt under "Why it leaks" only in these cases:

- "Pinched gasket" or "Crushed gasket": a leaking spot is under that bolt, or halfway to a bolt next to it.
- "Too much torque": that same bolt is listed there for "Crushed gasket".
- Any other fault: that bolt's force is part of a leaking spot's. That's three bolts for a spot under a bolt, and two for a spot between.

The rest go under "Also not by the book", which is left out when it's empty. A fault may be under both, each time with its own bolts and figures. A sealed cover's faults are all in one list, under "It held, but not by the book".

A debrief's "Back to the bench" or "Back to the audit" goes where it says in one press, however the debrief was reached.

In forced colors and in print, the bars keep their three shares, and the keys under the bars and the dials match what's drawn.

On a phone 390 pixels wide, the two replays stay side by side, the charts show their scale, and the text in the drawings is at least 10 pixels in size. The dials there have the bolts' numbers, and leave the forces to the bars.

## The audit

An *instruction* has a cover, whether dirty threads are brushed first, and one to ten passes. Each pass has a whole torque from 4 to 40 N·m, and an order that names every bolt exactly once: a circle rising from bolt 1, the page's crisscross, or numbers typed with spaces or commas. A new audit has the bench's cover, no brushing, and one circle at 24 N·m. A new pass starts as a copy of the last. A mistake is named at its pass, and no results show until it's put right.

The instruction is carried out on a clean part and on every *delivery*, which is each placing of the dirty threads that the bench deals. Brushing takes just the dirty bolts, in rising order, before any pull. The instruction is **approved** if all of these parts seal. Approval is about leaks alone, so an approved instruction may still damage the gasket.

| Cover | Dirty threads | Deliveries |
|-|-|-|
| Water pump | One gritty | 6 |
| Gearbox | One gritty and one rusty | 56 |
| Rear axle | Two gritty and one rusty | 660 |

**The audit assumes an exact wrench, and the bench's share of dirty threads.** It says nothing of a wrench that's out of calibration, or of a dirtier part.

It shows the clean part's verdict and weakest spot, how many deliveries leak, how many leak at each spot, and the *worst delivery*, whose weakest spot has the least force. On a tie, threads are compared from bolt 1 upward, taking rusty before gritty before clean. The clean part and the worst delivery each open their ordinary debrief, and going back returns to the audit. Once that debrief has been reloaded, its own button leads to the bench, and the browser's Back still leads to the audit.

**It warns of damage** under the verdict, approved or not, if any part that it tries ends with a pinched or crushed gasket. The figure is the greatest loss under any bolt, on the clean part or any delivery. It's rounded down, but never below 0.1 kN. A remedy that would do damage says so too, before it's applied. Damage plays no part in choosing the remedy.

**The remedy** for an instruction that isn't approved is a mix of three kinds of change: brushing first, using the crisscross order in every pass, and repeating the last pass, up to ten passes in all. Of the mixes that would be approved, it has the fewest kinds of change, then the fewest pulls, and then doesn't add brushing. If there's none, the gradual crisscross with brushing is offered. One press applies the remedy, and the browser's Back undoes that.

A valid instruction is in the page's address, behind a size and a checksum, and **Copy link** gives it. While there's a mistake, the address has the last valid instruction, and the link can't be copied. A typed order comes back from an address with commas between its numbers. An audit's address that's cut short, changed or without its checksum is refused.

Auditing never changes the work on the bench or the saved leak tests. Any audit appears with its remedy within two seconds. At 390 pixels wide nothing scrolls sideways, and the drawing's text is at least 10 pixels in size.

## Printing

Every screen and dialog prints dark on light, with backgrounds or without. All printed text has a contrast of at least 3 to 1 with what's behind it, except on a control that's turned off. The drawings keep their dark colors, and on Letter or A4 their figures are at least 7 points in size. A bubble in the leak test may pass over a bolt's number, as it does on the screen.

The bench prints its whole record, however it's scrolled. An open dialog is printed in place of the page, and may be followed by blank sheets.

Printing never changes the work, or how the page looks on the screen.

## The rules that it keeps

These are proved of the answers that the page works out. Showing those answers, putting them into words and saving them are only tested, and no proof says that the page can't stop with an error.

- **A bolt's clamping force is never negative.**
- **The record is complete, and replaying it gives identical forces.** A cover's state is always what its recorded steps make of a fresh part. The debrief's replay has every pull in order, with the forces and damage that it left, and ends with the cover just as it was on the bench.
- **A new gasket has no damage and no force on it, whatever was done before.** The try has no clicks, and is on the same part. Fitting it never cleans or dirties a thread, or changes which count as inspected. The order of the steps that it keeps is only tested.
- **The seal is judged by force.** A cover passes exactly when every spot on the gasket has 12 kN, and two covers with the same bolt forces and the same damage get the same verdict, whatever their wrenches did. A click that turns nothing changes no force and does no damage.
- **The forces follow the rules under "The model",** from a pull to the verdict, to the newton. That leaves out the paragraph on circles.
- **Whatever those rules say, the results make sense:**
  - A spot under a bolt never has more than the strongest of the three bolts there, and one between two bolts never has more than their average.
  - More damage or a looser bolt never raises the force at any spot, and no step mends a gasket.
  - A cover with any bolt under 5 kN fails. One with an unharmed gasket and every bolt at 13 kN or more passes.
  - A pull raises no bolt but its own, and a dirty thread gives less force than a clean one at every setting.
  - A pull at 28 N·m or less never crushes the gasket. One that leaves every bolt as tight as the one across from it never pinches it.
- **A written record reads back as the same job,** and it's refused if it's cut short anywhere or has one byte changed. That's of the records that this version writes. For older ones, see "What's kept".
- **The coach does no harm.** No step that it asks for adds damage, and it calls for the leak test only on a cover that will pass. That holds because it tries the rest of the crisscross on a copy each time, and has a bolt backed out if that ends badly.
- **The coach calls for a new gasket exactly when the old one is harmed, the cover leaks, and a fresh crisscross wouldn't seal it.** That means starting over with every bolt backed out, so it can scrap a gasket that finishing the passes would have sealed. It says "harmed, but it holds" of just the harmed covers that pass. Working out the fresh crisscross is only tested.
- **The weakest spot has the least force,** and is the first that does.
- **A leak is blamed on the faults that are near it.** Each fault that the debrief's checks find at a bolt goes under exactly one heading, by the rules above, and nothing else is listed. "Why it leaks" is never empty for a leak, and for each leaking spot it has a fault at one of that spot's own bolts.
- **An instruction is approved exactly when following it on the bench seals a clean part and every delivery.** The deliveries are just the parts that have the bench's share of dirty threads, and the bench deals no other.
- **An audit's figures are the bench's.** Each part gets just the instruction's steps, and every pass pulls each bolt once. The counts of leaks, in all and at each spot, are right for the deliveries that it lists, and the worst is the first of them that has the least force. That each delivery is listed only once, and in the order that settles a tie, is tested for all three covers.
- **An audit finds damage exactly when following its instruction on the bench would pinch or crush the gasket of a clean part or of some delivery.** Its figure is the greatest such loss. Showing the warnings, for the instruction and for its remedy, is only tested.
- **A remedy is offered for just the instructions that aren't approved, and is itself approved.** It's the least mix of changes that works, and alters nothing else. The gradual crisscross is offered only if no mix works. Each offer is checked on every part before it's made, and that the gradual crisscross passes this check is only tested, on all three covers.
- **An audit's address reads back as the same instruction.** It's never read as any instruction if it's cut short anywhere, has one byte changed or is without its size and checksum.

These are only tested:

- That the crisscross seals every part whose gasket is unharmed, so that none of those needs scrapping, and which circles seal.
- That obeying the coach always gets to the end, and so seals any cover whose gasket it doesn't scrap at once, and that on a new gasket it asks for just the thread work that's left and then the whole crisscross.
- That a record is refused if it's damaged in other ways, such as a character that's lost or added, or two steps that are swapped. Its checksum catches accidents, and not a forgery.
- That the debrief's checks find the right faults, and all of its wording and figures. A fault is blamed for being near a leak, and nothing says that the cover would have sealed without it.
- Reading a typed instruction and naming its mistakes, the order of the bolts in a circle or a crisscross, and the words of an audit and its remedy. Audits and remedies are also compared with a separate, slow version.
- That an audit's address, whole or damaged, never opens as a debrief, and that auditing leaves the bench and the saved leak tests alone.
- An audit's speed. A script times the slowest, which have ten passes on 660 axles, in the built site. They take about 0.5 seconds on the machine that it was written on.
- That moving through a tab's history loses no saved work. A script takes random walks through it in Chromium, which brings a page back just as it was left.
- That a button which names a screen leads to it, on random walks through the screens and the history.
- The debrief's bars and keys in forced colors and in print. A script reads Chromium's pixels, and the PDF that it prints.
- That whatever is printed can be read, and that printing changes nothing. Two scripts print every screen and dialog, find each letter in the PDF, and measure its contrast in Chromium's PDF viewer.
- All that the page draws, does and stores, including that each press adds its one step to the record, and that it asks or warns before a fresh part, a new gasket or a reload loses any work. The page tests read back its figures and drawings, and follow whole jobs from the bench to a shared link, beside a separate version of the rules above.

Nothing checks how the click sounds, or how the animations move.

## What's kept

Each tab keeps its work in progress until it's closed, through a reload and through its history. Whichever visit Back or Forward returns to, the bench has the tab's latest work on every cover, with the cover and wrench setting last chosen. If another visit has changed any of that, a question, an inspection or a leak test that was left open is closed. A duplicate of a tab starts with its work, and then keeps its own.

If the browser won't save the work, the bench says so, and the browser asks before the page is left. Taking a fresh part asks first, unless the old one is untouched or its record is among the saved leak tests. So does fitting a new gasket. A saved job that can't be read gives way to a fresh part.

The browser keeps the last twenty leak tests, and whether the sound is muted. If two tabs finish a test within a few milliseconds, one of the two may not be kept. An audit is kept only in its address. Nothing is sent anywhere. A record holds steps and no forces, so a change to the model's numbers changes what old links show.

A record starts with its own size and checksum. The page's first version wrote neither, so there's no telling whether one of its links is whole. Such a link still opens, under a warning that says so. Work and leak tests that it saved in the browser are read with no warning.

## Limits

- **A pull answers for a lean that was already there.** Backing bolts 3, 4 and 5 out of a finished pump does no harm, but touching up bolt 1 by 289 N then pinches the gasket by 13.8 kN. The rule stays, so that shared links keep their verdicts.
- **A link with no checksum still opens,** under its warning. If it's been cut between two steps, a sealed cover can be shown to leak.
- **Untested work ends with its tab,** and closing the tab doesn't ask first. A classroom's browser is shared, so the next learner would otherwise find it.
- **A tab that's worked in after a reload or a second visit keeps a spare of its work in local storage,** since Chromium can give an earlier visit an old copy of the tab's own storage. The page never shows it in a new tab, and clears it away on the first visit after it's a day old. Back can still find old work if that storage is full, or the spare has been cleared away. If a tab is duplicated while it's on another site, the second of the two to come back starts from the first one's work.

## The code

It's all in site/src.

| Files | What they have |
|-|-|
| parts, joint, gasket, seal | The model, and the leak test's verdict |
| assembly, record_text, envelope | The record, its replay, its written form and that form's checksum |
| crisscross, coach, playback, findings | The model sequence, and what the coach and the debrief say |
| instruction, deliveries, audit, remedy | The audit's rules |
| draft, instruction_text | An instruction as it's typed, and as it's written in an address |
| bench, tab_storage, keys, sound, logbook, way_back | The state |
| stage, toolbox, inspector, leak_test | The bench's views |
| debrief, comparison, lessons | The debrief's views |
| audit_screen, instruction_form, audit_results, leak_map | The audit's views |
| The rest | The page's frame, its help and the drawings |

It uses Stet's look, dialogs, tabs, toasts, shortcuts, icons and data table. It leaves out extra/undo, since a real pull can't be taken back and the record has to be complete, and extra/zoomable, since each picture fits the screen. It has no tooltips, since a phone can't hover and the explanations are on the page. The record of steps is a run of small labels and the bars are a chart, so neither is a data table. An audit's passes are a form's fields, with nothing to sort or filter and no need to be moved, so they use neither the data table nor extra/sortable.
