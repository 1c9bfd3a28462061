# Reviews

## 2027-01-09, at f9a9867

Two bugs, of which the first loses a plan. I found no wrong channel, length or flashing group.

### Bugs

**1. With ten earlier plans, reopening one deletes the oldest, though no plan was added.**

- *Input.* In a fresh browser, make P1 to P11, each by Plan, "New, empty plan", typing its name and clicking holder C4. P11 is now open, and the menu lists P10 to P1. Choose "Reopen: P5".
- *Right answer.* The menu lists the other ten, P1 among them. There's still one open plan and ten earlier ones, and both README.md and the menu say that the ten latest are kept.
- *What it did.* The menu lists nine, and P1 is gone without a word. Undo brings back P11, but not P1.
- *The same with the oldest.* From the same start, choose "Reopen: P1", press Undo as the message suggests, and reload. The menu lists nine, P10 to P2. P1, which was open a moment ago, is no longer in the browser's storage.

**2. A long region name runs into the next one on the diagram.** This one is only cosmetic.

- *Input.* In Finger tapping, rename the first region "LEFT DORSOMEDIAL PREMOTOR AND MOTOR HAND", which is the 40 characters that the field allows. Open Diagram.
- *Right answer.* Both regions' lines can be read, since this is the sheet that the lab keeps.
- *What it did.* The second region's color patch hides part of "100% covered", and the two lines run together. The same name in mixed case fits.

### For the owner to decide

- **Should the downloads say when twins were kept apart?** Tick the checkbox in Working memory, and only one of its three pairs flashes together. The Flashing panel says so, but the Channels screen, the CSV and the diagram don't. Someone who has only the files may take it that all twins are measured at one instant. This goes with README.md's open question.
- **Should a plan file with an unknown key be refused?** With sources C3 and C2 and detector C1, `"limits":{"Reach":90}` opens with no warning, at the usual reach of 60 mm, and S1 and S2 flash together. Spelled `"reach"`, they take turns. `"Twins":true` opens clear in the same way.
- **Should picked corners be joined along the head?** README.md says that their sides are straight on the flat map, and low on the head that's far from straight. From Back, pick PO7, PO8, PO10, PO9 and PO7 again. The lower side arches up to Oz, so the region leaves out OI1h and OI2h, which lie between the four corners. The outline is shown as it is, but no gap there is ever reported.
- **Should an example whose size was changed count among the ten earlier plans?** Make a plan, and then open examples ten times, clicking a different size bar each time. Opening one more drops your plan. The menu then has five lines that read "Reopen: Finger tapping, 16 sensors" and five for Working memory, with nothing to tell them apart.

### What I tried

All of it was on the built page, in Chromium.

- **The proved rules.** I opened 150 generated plans of up to 128 sensors, with varied limits, studies and twins, and compared the Flashing panel, the channel CSV and the diagram's key and numbers with a model of my own. All agreed. The model took the holders' positions from site/src/reference, so those weren't checked.
- **Two gaps that README.md names.** On 120 mirrored plans with the checkbox ticked, a bounded search found no grouping with fewer groups. In six common regions that were filled to 100%, the unsensed slivers came to 0.02 cm² at most.
- **The largest input.** Fill the gaps on a region over the whole cap, and each screen of a full cap with a study of 44 to 60 cm, took under a second.
- **Files.** About 30 odd ones: empty, cut short, UTF-16, with a byte order mark, nulls, repeated keys and deep nesting. Also two dropped at once, and names with markup or a formula.
- **Editing and storage.** Mirror, Renumber and Fill the gaps twice; Undo through the sliders, the checkbox and studies; odd instrument counts; a holder filled by another tab during a drag; a killed browser; an unreadable stored plan; sorting and paging the table; the print layout; and a phone's width.
