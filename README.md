# Cap Layout

A web page for planning the head cap of an fNIRS study, in which weak infrared light is shone into the scalp and detected a few centimeters away. You snap sources and detectors into the holders on a head that turns, and outline the regions that you care about. The page finds the channels at each cap size, shows the gaps, and groups the sources that can flash together. It has no server, and keeps your plan in the browser.

It's written in Stet, whose pages are experimental. It has only been tried in Chromium.

    stet run --watch                  # serves it at http://127.0.0.1:8080
    stet prove --thorough             # proves the claims
    stet test --thorough --scripts    # some of the tests need Chromium
    stet release                      # writes the site to site/dist

## What the owner has settled

- **Groups are worked out for the chosen size,** or for a study's smallest, and the page says on which caps they're safe.
- **The channel table has one row for each channel,** so a source that's in none stays out of it. The diagram's key and the Flashing panel give its group.
- **The diagram has no lines to its numbers.** One that has no room is listed, and one may lie where another channel crosses its own.
- **A file that isn't well-formed JSON gets no reason** for being refused.
- **Ten earlier plans are enough.** Above them the Plan menu says "The ten latest are kept. Save a file to keep one for good."
- **An example whose size was changed** counts among those ten.
- **Full storage** gets a warning that changes couldn't be saved, and doesn't stop a plan from opening. A reload can then lose the plan before it.
- **Twins that reach one detector take turns,** even with "Flash twins together" ticked, and only the Flashing panel names them.
- **"No free holder would close a gap"** keeps its words. It means without a pair that's too close.
- **An unreadable stored plan, renumbering after a removal, and a short channel being flagged as too close** all stay as "What the brief left open" describes them.

## Using it

- **Design.** Pick a tool and click a holder. Drag a sensor to move it, or the head to turn it, and click the small picture for the flat map. Draw a region with Outline, pick holders as its corners, or add a common one. Amber dots are gaps, and Fill the gaps proposes sensors for them. The bars choose the cap size, Set a study plans for several at once, Flashing plays the groups on the head and can put twins together, and Instrument sets the distances.
- **Channels** has the channel table, and **Cap sizes** compares all nine sizes. Both download as CSV.
- **Diagram** has the numbered cap diagram, to print or to download as SVG. It shrinks to fit one sheet, so a very crowded one needs large paper.
- The top bar has examples, the plans that you had open before, Undo, and a plan file to save or open. Help lists the keys.

## A study

A lab runs one channel list and one flashing order on every participant. So a plan can have a study, which is a smallest cap, a larger one and every size between. It's set under the size bars, and a file has it as `"study":{"smallest":52,"largest":60}`. Without one, a plan is for the chosen size alone.

- **Only the study's sizes can be chosen.** A size outside it moves to the nearer end, in a file too. The bars and Cap sizes still give each of the nine sizes by itself.
- **A pair is a channel if it's usable on at least one of the study's caps,** and has the same number on all of them. The head, the table and the holder's card show where it isn't usable on the chosen cap.
- **The groups are those of the smallest cap,** and no two sources that flash together reach one detector on any of the study's caps.
- **A spot is covered only if every cap senses it,** each by a channel that's usable there. Areas are measured on the chosen cap.
- **Fill the gaps** makes no pair that's too close on any of the caps, and adds the same sensors whichever is chosen.
- **Checks** lists a pair that's too close on any cap once, with its length on the smallest. It lists a sensor once, with the caps on which it has no usable channel.
- **The channel CSV and the diagram are the same whichever size is chosen.** The CSV has a column of lengths for each cap, and the diagram dashes a channel that's usable on only some.

## Twins

Labs that compare the hemispheres want matching channels measured at the same instant. Twins are two sources in opposite holders, as Mirror pairs them, such as C3 and C4. A source on the midline has no twin, nor has one whose opposite holder is empty or has a detector.

- **With "Flash twins together" ticked in the Flashing panel, twins are in the same group,** even if that takes more groups, unless both reach one detector. In a study that's judged on the smallest cap, and under Cap sizes on each size by itself.
- **Those groups are used everywhere:** the panel, Play, the channel table, its CSV, the diagram, "Groups safe at" and Cap sizes. The checkbox changes no sensor, channel, number or gap. With it clear, the groups take no notice of sides.
- **"No fewer groups would do"** means that no grouping has fewer, with twins together or not.
- **Ticked or not, the panel says how many pairs of twins flash together,** unless the plan has no twins.
- **The checkbox is part of the plan,** so changing it is one Undo step, and it's there even before the plan has sources. A file has it as `"twins":true`, and is refused unless that's true or false. New plans, examples and old files have it clear.

## The rules that it keeps

The proofs are about the functions in site/src/rules and site/src/drawing/labels.stet, and hold for calls that return. Three things are only tested, for every rule below: the distances between holders, which holder is opposite which, and that the page gives these functions the open plan and shows their answers.

| What's proved | What's only tested |
|-|-|
| **Each holder takes at most one sensor,** however the layout was edited or loaded, and a free holder never refuses one. | |
| **An edit changes only what it should.** Placing, moving or removing a sensor, or changing its kind, leaves the others in their holders and their order. Mirror copies each sensor to the opposite holder if that's free, and adds nothing else. Renumber only sorts the sensors into the holders' order. Each kind is numbered from 1, with no holes. | That the holders' order runs from the front. |
| **A saved list of sensors loads as the same sensors, in the same order.** It's refused just when it names a holder twice, or one that the cap doesn't have, and that holder is then found for the message. | The message's words and its other reasons, the JSON text, the rest of the plan, the browser's storage and Undo. |
| **Every channel joins exactly one source to one detector.** Every such pair at the right distance is a channel, and none is listed twice. The pairs that are too close, and the sensors that are in no channel, are found exactly too. | That channels are numbered by their source, and then by their detector. |
| **Every pair that's usable on any of a study's caps has exactly one number,** whichever size is chosen, and no other pair has one. The channels that are on every cap are found exactly, and so are the caps on which a sensor is in no channel. A pair that's too close on any cap is too close on the smallest. | |
| **Choosing a size outside the study gives its nearer end,** and changes nothing else. | That the same happens when a plan is opened or a study is set, and that a wrong study is refused. |
| **Two sources that reach the same detector never share a flashing group,** on the chosen cap or on any of a study's, and each source is in exactly one. That holds with "Flash twins together" ticked or clear. | That the groups are few, and that none is empty. |
| **With the checkbox ticked, two twins share a group unless both reach one detector** on the chosen cap, or on a study's smallest. Every pair of twins is found, once, and no other pair is. The checkbox changes no channel's number, sensors or length in the table. | The panel's count of the twins that flash together. That the checkbox changes no sensor or gap, and that with it clear the groups take no notice of sides. |
| **The groups are found safe on a cap exactly when no two sources that flash together reach one detector there,** counting sensors that are in no channel. They're always safe on the cap that they were worked out for, and on every larger one. | Writing those caps as a range, such as "52 to 60 cm". |
| **The page works out a least number of groups, and no safe grouping has fewer.** | That it says "No fewer groups would do" just when it has that many, and more than one. |
| **The channel table, its CSV and the diagram's key give the plan's own channels and groups.** So none of their groups has two sources that reach one detector on any of the plan's caps. Cap sizes and its CSV are right for each size by itself, so in a study their counts can differ from the study's. | The columns Senses and Usable at, turning cells into CSV text, and that a study's files are the same whichever size is chosen. |
| **Every channel's number is either on the diagram's cap or in the list below it, exactly once,** and the list is in order. A number goes only where the page finds room, and is listed only if it finds none at any place that it tries. | That those places are on the channel, and that a number with room really overlaps no sensor or other number. |
| **The gaps are exactly the spots that no channel senses,** or in a study, that one of its caps doesn't. The share that's covered is rounded down, so it's 100% only if there are spots and none is a gap. | Which spots are in a region, and which of them a channel senses. |
| **Fill the gaps only adds sensors,** and changes nothing else in the plan. It adds none beyond what the instrument has, and none that's too close to one of the other kind at the chosen size, or on any of a study's caps. | That it closes gaps, goes on while one more sensor could, adds none that isn't needed, and adds the same whichever of a study's sizes is chosen. |
| **A plan that's put aside goes first among the earlier plans,** and the nine latest always stay. | That the list holds ten and stays in order of age, that opening a plan puts the one before aside, and that it's stored. |
| **Reopening a plan loses no other from the list.** It leaves the list, the one that was open goes first, and the rest keep their order. | That the page does this for each reopening, and for Undo and Redo of one, and that it's stored. |

Two things are **checked at run time**. A plan is refused as it's loaded if its size, study, limits or regions are out of bounds, and each holder that Fill the gaps picks has to be free. A sensor that its annealing proposes is checked against the instrument's counts and the shortest length on every call, and the fill stops with no change if one fails.

All the rest is **only tested**:

- **Distances are measured along the head's curve.** All 128 positions, and every distance at all nine sizes, are compared with site/src/reference/holders.txt. The script beside it works that out from the definition of the 10-5 system, by another construction than the page's. It's no measurement of a real cap. A few lengths are also worked out by hand, and others with a simulated tape.
- **One tap or click on the head makes at most one change,** the one that the tool in hand promises. site/src/taps.tests compares taps with clicks for every tool. Its touches are Chromium's emulated ones, and not a real device's.
- **A plan file that opens has no field that was ignored.** Each name in a saved file is misspelled in turn, and another is added beside it.
- **A drawn region is what the stroke goes around** in the picture, from any side. Generated strokes are compared with a lasso on the screen, apart from places that are very near the stroke or the head's rim.
- **A side that's picked on the head takes the shortest way,** or keeps to the rules below where it can't. That's tried for every two holders.
- **Fill the gaps comes near the best layout.** On 36 plans that have a small drawn region, an exhaustive search finds no layout that covers 5% more of it without a pair that's too close. Each common region has a least share. Its time was measured by hand, in Chromium: of 66 plans, most with regions over the whole cap, the slowest took a second.
- **What the page draws, lists and downloads,** and that it hands the rules the open plan. site/src/screens.tests opens generated plans at every size, with varied limits, and compares the sidebar, the tables, the CSVs and the diagram with the proved groups and with a plain model, site/src/model.tests. site/src/studies.tests does so for plans that have a study, and site/src/twins.tests for the groups of plans that have twins. Other page tests have answers that were worked out by hand.

## What the brief left open

- **The head is a sphere** of 44 to 60 cm around, with 128 holders of the 10-5 system. No real head is one, so check the distances on your own cap. The common regions are rough guides, and not an atlas.
- **The right distance** is 25 to 40 mm in a new plan, both ends included. Lengths are rounded to 0.1 mm before they're judged. There's one range, so a deliberate short channel is flagged as too close unless the range takes it in.
- **A source reaches a detector** within 60 mm in a new plan, even one that's too close or too far to make a channel with it. The reach can't be less than the longest channel.
- **Channel numbers and groups belong to one cap size, or to one study,** which the channel table, its CSV and the diagram all give. The groups may not be the fewest possible, unless the page says that they are.
- **Groups can be unsafe on a smaller cap,** where light reaches more detectors, even if their channels are usable there. So the Flashing panel, the Channels screen and the diagram say "Groups safe at 52 to 60 cm", unless there are no sources, and the channel CSV has it as its last column.
- **A number that has no room on its channel** is listed below the cap under "Numbers that didn't fit", as in "10 S4–D4", and its channel is still drawn. Numbers are placed in order, each as near the middle of its channel as it fits, and none is moved for a later one. So a person might find room where the page doesn't.
- **A channel senses** the circle of scalp that has its two sensors at opposite ends, rim included. That's no model of light in tissue. Areas are counted in spots about 5 mm apart, so a region at 100% can still have slivers that no channel senses.
- **In a study, the head still shows the chosen cap.** Its sensed patches, its glows, its red dashes and the dashed rim of an idle sensor are that cap's, so an amber dot can lie on a patch that another cap lacks. A channel that isn't usable there is a thin gray line, under the red dashes if it's too close.
- **A dashed channel on the diagram has a dashed circle too,** since its number can hide nearly all of its line.
- **Removing a study** leaves the chosen size where it is. A file with `"study":null` has none.
- **Sensors are numbered** in the order that they were placed, with no holes, so removing one renumbers the later ones of its kind.
- **Fill the gaps** only adds sensors, for the chosen size or the study. It never uses more than the instrument has or makes a pair that's too close, and it can leave gaps that a person could close. It searches greedily, and if gaps remain it also searches by simulated annealing, and takes the better result. That has a fixed seed and a counted effort, so a plan always gets the same sensors. By hand you can place more than the instrument has, and get a warning.
- A plan has up to eight regions.
- **Sides between picked corners** take the shortest way along the 3D head, and are straight on the flat map. The view in which the loop is closed decides. Where the shortest way leaves the cap, the side follows the cap's edge until it comes back. Corners on exactly opposite sides of the head, such as T7 and T8 or Fpz and Iz, are joined over the top.
- **Tabs share one plan,** which outlasts a crash of the browser. A reload clears Undo, and so does a change in another tab.
- **Opening a plan puts the one before aside,** unless it's empty or an untouched example. The Plan menu has the ten latest.
- **A reopened plan leaves that list as the open one joins it,** so editing it leaves no old copy. Opening a file that's just the same as an earlier plan reopens that. Undo and Redo of a reopening swap the two again, and drop none. So if a later plan has taken the place that the reopening freed, Undo leaves more than ten, until a new plan, an example or a file next puts one aside.
- **A plan file that has an unknown field is refused,** at any depth, and is told the field's name and those that are allowed there. Only "layout" is needed at the top. A plan that's stored in the browser is read in spite of an unknown field.
- **A refused plan file is told one thing that's wrong,** such as a holder that's taken twice or a size that's out of bounds, with what's allowed. The open plan stays. A file counts as no plan at all, and gets no reason, unless it's a well-formed JSON object that has a list as its "layout".
- A stored plan that can't be read is reported, and another is shown. At the next change its text moves to the browser's key "plan.unread", which the page doesn't offer.

## The code

| In site/src | |
|-|-|
| rules/ | Geometry, layouts, studies, channels, twins, groups, coverage, filling gaps, reports, earlier plans and why a file is refused, with no vars or views. Most of the claims are here. |
| drawing/ | The camera, SVG paths for things on a sphere, and where the diagram's numbers go. |
| state/ | The open plan and its history, what follows from it, and the pointer and the keys. |
| views/ | The screens, each with its styles. |
| reference/ | The holders' positions as the tests expect them, and the script that wrote them. |

The page uses Stet's look, icons, data_table, zoomable, gestures, undo, uploads, tabs, menus, dialog, toasts, tooltips, shortcuts, combobox and range_slider. It leaves out three parts that might have fitted. A study is set in a dialog and not with a range_slider, whose thumbs can meet and move one at a time, where a study needs two different sizes that are set in one step. The head isn't in a zoomable, since a drag there has to turn it or carry a sensor, so it uses gestures. And there are no panes, since the sidebar gains nothing from being wider, and has to go under the head on a phone.
