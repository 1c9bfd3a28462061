# Reviews

## 2027-01-09, at f9a9867

Two bugs, of which the first loses a plan. I found no wrong channel, length or flashing group.

### Bugs

**1. With ten earlier plans, reopening one deletes the oldest, though no plan was added.**

- *Input.* In a fresh browser, make P1 to P11, each by Plan, "New, empty plan", typing its name and clicking holder C4. P11 is now open, and the menu lists P10 to P1. Choose "Reopen: P5".
- *Right answer.* The menu lists the other ten, P1 among them. There's still one open plan and ten earlier ones, and both README.md and the menu say that the ten latest are kept.
- *What it did.* The menu lists nine, and P1 is gone without a word. Undo brings back P11, but not P1.
- *The same with the oldest.* From the same start, choose "Reopen: P1", press Undo as the message suggests, and reload. The menu lists nine, P10 to P2. P1, which was open a moment ago, is no longer in the browser's storage.

**2. A long region name runs into the next one on the diagram.** This one is only cosmetic.

- *Input.* In Finger tapping, rename the first region "LEFT DORSOMEDIAL PREMOTOR AND MOTOR HAND", which is the 40 characters that the field allows. Open Diagram.
- *Right answer.* Both regions' lines can be read, since this is the sheet that the lab keeps.
- *What it did.* The second region's color patch hides part of "100% covered", and the two lines run together. The same name in mixed case fits.

### For the owner to decide

- **Should the downloads say when twins were kept apart?** Tick the checkbox in Working memory, and only one of its three pairs flashes together. The Flashing panel says so, but the Channels screen, the CSV and the diagram don't. Someone who has only the files may take it that all twins are measured at one instant. This goes with README.md's open question.
- **Should a plan file with an unknown key be refused?** With sources C3 and C2 and detector C1, `"limits":{"Reach":90}` opens with no warning, at the usual reach of 60 mm, and S1 and S2 flash together. Spelled `"reach"`, they take turns. `"Twins":true` opens clear in the same way.
- **Should picked corners be joined along the head?** README.md says that their sides are straight on the flat map, and low on the head that's far from straight. From Back, pick PO7, PO8, PO10, PO9 and PO7 again. The lower side arches up to Oz, so the region leaves out OI1h and OI2h, which lie between the four corners. The outline is shown as it is, but no gap there is ever reported.
- **Should an example whose size was changed count among the ten earlier plans?** Make a plan, and then open examples ten times, clicking a different size bar each time. Opening one more drops your plan. The menu then has five lines that read "Reopen: Finger tapping, 16 sensors" and five for Working memory, with nothing to tell them apart.

### What I tried

All of it was on the built page, in Chromium.

- **The proved rules.** I opened 150 generated plans of up to 128 sensors, with varied limits, studies and twins, and compared the Flashing panel, the channel CSV and the diagram's key and numbers with a model of my own. All agreed. The model took the holders' positions from site/src/reference, so those weren't checked.
- **Two gaps that README.md names.** On 120 mirrored plans with the checkbox ticked, a bounded search found no grouping with fewer groups. In six common regions that were filled to 100%, the unsensed slivers came to 0.02 cm² at most.
- **The largest input.** Fill the gaps on a region over the whole cap, and each screen of a full cap with a study of 44 to 60 cm, took under a second.
- **Files.** About 30 odd ones: empty, cut short, UTF-16, with a byte order mark, nulls, repeated keys and deep nesting. Also two dropped at once, and names with markup or a formula.
- **Editing and storage.** Mirror, Renumber and Fill the gaps twice; Undo through the sliders, the checkbox and studies; odd instrument counts; a holder filled by another tab during a drag; a killed browser; an unreadable stored plan; sorting and paging the table; the print layout; and a phone's width.

## 2027-01-09, a second look, at 8ff9885

Two new bugs, both on a tablet. The first changes the montage without a word. The code is the same as in the review above, so its findings stand, and aren't repeated.

### Bugs

**1. On a touch screen, tapping a sensor can turn it into the other kind, and tapping a free holder can leave it empty.**

- *Input.* In a fresh browser with a touch screen of 1024 by 768, Finger tapping opens with the Source tool in hand. Tap S2, in FC1, once.
- *Right answer.* S2 is selected, and the plan stays as it is, with 9 sources, 7 detectors and 20 channels. That's what a mouse click at the same point does.
- *What it did.* S2 became the detector D8, so S3 to S9 were renumbered. The plan has 8 sources, 8 detectors and 18 channels, and is stored that way. There's no message, though Undo brings S2 back. The holder's card had opened with "Make detector" where the finger was.
- *The same with a free holder.* In a fresh browser at 1180 by 820, tap Zoom in and then F3. It should get S10, but the card says "F3 is empty", and Undo then puts S10 there. At 1280 by 800, the same two steps put a detector in F3, with the Source tool in hand.
- *Where.* It happened to 11 of 190 taps on holders at the picture's upper right, over those three screens. The touches were Chromium's emulated ones.

**2. On that 1024 by 768 touch screen, the holder's card covers the Find field.** This one is only cosmetic.

- *Input.* In Finger tapping, choose Top and select C4.
- *Right answer.* The card and the field can both be read, as they can in a wider window.
- *What it did.* The field is on a second line of the toolbar, and the card hides its text and all but its top edge.

### For the owner to decide

- **Should a plan that's reopened and edited replace its earlier copy?** Make three plans, Thesis, Motor and Visual. Then go back and forth between Motor and Visual by "Reopen", adding a sensor each time. Each visit leaves another copy in the menu, and the ninth drops Thesis without a word, though there were only ever three plans. The menu doesn't date the copies. This differs from the first review's bug 1, where nothing is edited.
- **Is Fill the gaps good enough in a study?** README.md says that it can leave gaps that a person could close, and they can be large. In a new plan, set a study of 52 to 60 cm, add Left inferior frontal and fill. It stops at 69%, with 4 of the 32 sensors. Sources FFC5h, FFT9h and FTT7h with detectors FFT7h, FCC5h, AFF5h and FFC3h cover 98%, and Checks has no warning. Left temporal gets 87% where 93% can be had, and Prefrontal 83% where 89% can.
- **Should "No free holder would close a gap" say that it means without a pair that's too close?** Filling that 69% plan again says so. Yet a detector in F3 takes it to 82%, at the cost of one pair that's 24.4 mm at 52 cm. A lab might take that trade if it were told.
- **Should a click that slips throw away the corners picked so far?** With Outline on the flat map, pick F3, Fz, Cz and C3, and let the mouse move 6 pixels during the next click. All four are gone, and have to be picked again.
- **Should opening a plan stop if the one before can't be put aside?** With the browser's storage full, "New, empty plan" still lists the old plan under "Reopen", but after a reload it's gone, even the version that had been stored. The page does say that changes couldn't be saved.

### What I tried

All of it was on the built page, in Chromium. Apart from what's above, I found nothing wrong.

- **Random use.** About 13,000 clicks, drags, keys and menu choices, with Undo, Escape and the wheel in the middle of drags. Nothing panicked, no holder had two sensors, and the sidebar's counts of sensors and channels always matched the stored plan.
- **What the head paints.** On 40 generated plans, each from five sides and on the map, I compared the regions, the sensed patches and the glows with a model of my own, at every holder that wasn't near an edge.
- **Fill the gaps.** Six common regions, at three sizes and in a study: the share covered matched my model, and no added sensor was needless. Eight regions of 400 corners over the whole cap, with 64 of each kind and limits as wide as 10 to 60 mm, took under a second.
- **Groups with the checkbox clear.** On 40 filled plans, a bounded search found no grouping with fewer, and no larger cap had more groups than a smaller one.
- **The browser.** Storage blocked and full, coming back to the page or waking it after another tab's edit, German and Arabic settings, Japanese typing, shortcuts under a dialog or a menu, and the same file opened twice.
- **The rest.** Reaching all 128 holders by the arrow keys, searching the channel table, its size menu through Undo and Redo, and a study's SVG file opened by itself.
