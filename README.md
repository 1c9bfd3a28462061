# Cap Layout

This web page plans the head cap of an fNIRS study, in which weak infrared light is shone into the scalp and detected a few centimeters away. You snap sources and detectors into the cap's holders, and outline the regions that you care about. The page finds the measuring channels at each cap size, shows the gaps, and groups the sources that can flash together. It has no server, and keeps your plan in the browser.

To start it, run `stet run --watch` in this folder, and open http://127.0.0.1:8080. `stet release` writes the site to site/dist.

## An example

These steps plan a 56 cm cap for the left motor cortex.

1. In the Plan menu, choose "New, empty plan". Click "Untitled plan" in the top bar, and type `Hand study`.
2. Click "Add region", and choose "Left motor". Its amber dots are gaps, which no channel senses yet.
3. Type `C3` in the Find field above the head, press Enter, and click "Add source".
4. Find `C1`, `C5`, `FC3` and `CP3` in the same way, and click "Add detector" for each. The sidebar shows 4 channels, and 67% covered.
5. Click "Fill the gaps". The page says "Added 4 sensors.", and the sidebar shows 12 channels, and 100% covered.
6. Click "Flashing". It says "5 sources in 3 groups" and "Groups safe at 48 to 60 cm". The groups are S1 alone, S2 with S5, and S3 with S4.
7. Click "Channels". The channel table has 12 rows, and the first five are below. "Download CSV" saves them all as hand-study-channels-56cm.csv.
8. Click "Diagram". It's headed "56 cm cap · 12 channels of 25 to 40 mm · 3 flashing groups at a reach of 60 mm". Print it, or click "Download SVG" to save hand-study-diagram-56cm.svg.

| Channel | Source | Source holder | Detector | Detector holder | Length (mm) | Flashing group | Senses | Usable at |
|-|-|-|-|-|-|-|-|-|
| 1 | S1 | C3 | D1 | C1 | 35.0 | 1 | Left motor | 44 to 60 cm |
| 2 | S1 | C3 | D2 | C5 | 35.0 | 1 | Left motor | 44 to 60 cm |
| 3 | S1 | C3 | D3 | FC3 | 32.9 | 1 | Left motor | 44 to 60 cm |
| 4 | S1 | C3 | D4 | CP3 | 32.9 | 1 | Left motor | 44 to 60 cm |
| 5 | S2 | FC5 | D2 | C5 | 30.7 | 2 | Left motor | 46 to 60 cm |

You can also work on the head itself. Pick a tool and click a holder, drag a sensor to move it, or drag the head to turn it. The small picture switches to the flat map. With Outline, draw a region or pick holders as its corners. The bars choose the cap size, Play shows the groups in turn, Instrument sets the distances, and Cap sizes compares all nine sizes, as a CSV too. The top bar has examples, earlier plans, Undo and plan files, and Help lists the keys.

## What's proved, and what's only tested

**A rule below is proved if it's in bold. All the others are only tested,** apart from two that say that the page checks them as it runs. The proofs cover sensors, channels, flashing groups, the tables' figures, gaps, what Fill the gaps may add, and the earlier plans.

They're about the functions in site/src/rules and site/src/drawing/labels.stet, and hold for calls that return. So even for a rule in bold, three things are only tested: the distances between holders, which holder is opposite which, and that the page gives these functions the open plan, shows their answers and stores them.

The tests compare the holders' positions, and every distance at every size, with site/src/reference/holders.txt. That's worked out from the definition of the 10-5 system, by another construction than the page's. They also open generated plans, and compare the screens and downloads with the proved groups and with a plain model, site/src/model.tests.

## The rules

### Sensors

- **Each holder takes at most one sensor, however the layout was edited or loaded, and a free holder never refuses one.**
- **Each kind is numbered from 1 in the order of placing, with no holes,** so removing a sensor renumbers the later ones of its kind.
- **Placing, moving or removing a sensor, or changing its kind, leaves the others in their holders and their order.**
- **Mirror copies each sensor to the opposite holder if that's free, and adds nothing else. Renumber only sorts the sensors into the holders' order,** which runs from the front.
- One tap or click on the head makes at most one change, the one that the tool in hand promises.
- By hand you can place more sensors than the instrument has, and get a warning.

### Channels

- The cap has 128 holders of the 10-5 system, and is 44 to 60 cm around. Distances are measured along the head's curve, and rounded to 0.1 mm before they're judged.
- A pair is usable from 25 to 40 mm in a new plan, both ends included.
- **Every channel joins exactly one source to one detector. Every usable pair is a channel, and none is listed twice. The pairs that are too close, and the sensors that are in no channel, are found exactly.**
- Channels are numbered by their source, and then by their detector. The numbers and the groups belong to one cap size or one study, which the channel table, its CSV and the diagram all give.

### Flashing groups

- A source reaches any detector within 60 mm in a new plan, even one that it makes no channel with. The reach can't be less than the longest channel.
- Groups are worked out for the chosen size, or for a study's smallest. They're few, and none is empty.
- **Each source is in exactly one group. Two sources that reach the same detector never share one, on the chosen cap or on any of a study's, with twins together or not.**
- **The groups are found safe on a cap exactly when no two sources that flash together reach one detector there, counting sensors that are in no channel. They're always safe on their own cap and every larger one.** A smaller cap can be unsafe even if its channels are usable.
- The Flashing panel, the Channels screen and the diagram name those caps, as in "Groups safe at 52 to 60 cm", unless there are no sources. So does the channel CSV's last column.
- **The page works out a least number of groups, and no safe grouping has fewer, with twins together or not.** It says "No fewer groups would do" just when it has that many, and more than one.

### Twins

Twins are two sources in opposite holders, such as C3 and C4. A source has no twin if it's on the midline, or its opposite holder is empty or has a detector. Flashing twins together measures both hemispheres at the same instant.

- **Every pair of twins is found, once, and no other pair is.** The Flashing panel always says how many pairs flash together, unless there are no twins.
- **With "Flash twins together" ticked, twins share a group unless both reach one detector on the chosen cap, or on a study's smallest.** That holds even if that takes more groups. Only the Flashing panel names those that are kept apart. With it clear, the groups take no notice of sides.
- Those groups are used everywhere: the panel, Play, the tables, the CSV, the diagram and "Groups safe at".
- **The checkbox changes no channel's number, sensors or length.** Nor does it change any sensor or gap.
- The checkbox is part of the plan, so changing it is one Undo step, and it's there before the plan has sources. New plans, examples and old files have it clear.

### Regions and gaps

- A plan has up to eight regions. A drawn one is what the stroke goes around in the picture, from any side.
- Sides between picked corners take the shortest way on the 3D head, and are straight on the flat map. The view in which the loop is closed decides. Where the shortest way leaves the cap, the side follows the edge. Corners on exactly opposite sides, such as T7 and T8, are joined over the top.
- A channel senses the circle of scalp that has its two sensors at opposite ends, rim included. Areas are counted in spots about 5 mm apart, and measured on the chosen cap.
- **The gaps are exactly the spots that no channel senses. The covered share is rounded down, so it's 100% only if there are spots and none is a gap.** Which spots are in a region, and which a channel senses, is only tested.

### Fill the gaps

- **It only adds sensors, and changes nothing else. It adds none beyond what the instrument has, and none that's too close to one of the other kind, on the chosen cap or on any of a study's.**
- It closes gaps, goes on while one more sensor could, and adds none that isn't needed. "No free holder would close a gap" means without a pair that's too close.
- It searches greedily. If gaps remain, it also tries simulated annealing, and takes the better result. A plan always gets the same sensors.
- The page checks on every call that each holder that's picked is free, and that annealing's sensors keep to the instrument's counts and the shortest length. If not, the fill stops with no change.
- Each common region gets at least a known share. On 36 small drawn regions, an exhaustive search finds no layout that covers 5% more.

### Studies

A lab runs one channel list and one flashing order on every participant. So a plan can have a study, which is a smallest cap, a larger one and every size between. Set it under the size bars. Without one, a plan is for the chosen size alone.

- Only the study's sizes can be chosen. **Choosing another gives the nearer end, and changes nothing else.** The size moves likewise when a study is set or a plan is opened, and stays where it is when the study is removed.
- **Every pair that's usable on any of the caps has exactly one channel number, whichever size is chosen, and no other pair has one. The channels that are on every cap are found exactly.**
- **A spot is covered only if every cap senses it, each by a channel that's usable there.**
- **A pair that's too close on any cap is too close on the smallest.** Checks lists it once, with its length there. **The caps on which a sensor has no usable channel are found exactly,** and Checks lists the sensor once, with those.
- The channel CSV, the diagram and the sensors that Fill the gaps adds are the same whichever size is chosen. The CSV has a column of lengths for each cap. The diagram dashes the line and the circle of a channel that's usable on only some.
- The head still shows the chosen cap's sensed patches, glows, red dashes and idle sensors' dashed rims. So an amber dot can lie on a patch that another cap lacks.
- The table and the holder's card say where a channel isn't usable on the chosen cap. On the head it's a thin gray line, under red dashes if it's too close.

### The tables and the diagram

- **The channel table, its CSV and the diagram's key give the plan's own channels and groups.** The columns Senses and Usable at, and turning cells into CSV text, are only tested.
- The table has one row for each channel, so a source that's in none stays out of it. The diagram's key and the Flashing panel give its group.
- **Cap sizes and its CSV are right for each size by itself, twins included,** so their counts can differ from a study's. The bars give each size by itself too.
- **Every channel's number is on the diagram's cap or in the list below it, exactly once, and the list is in order. A number goes only where the page finds room, and is listed only if it finds none at any place that it tries.** That those places are on the channel, and that a number really overlaps no sensor or other number, is only tested.
- Numbers are placed in order, each as near its channel's middle as it fits, and none is moved for a later one. No line leads to a number, and one may lie where another channel crosses its own.
- The list is headed "Numbers that didn't fit", and has lines such as "10 S4–D4". A listed channel is still drawn.

### Plan files

- A file is JSON, and only "layout" is needed at its top. A study is written `"study":{"smallest":52,"largest":60}`, and null means none. The checkbox is `"twins":true`, which has to be true or false.
- **A saved list of sensors loads as the same sensors, in the same order. It's refused just when it names a holder twice, or one that the cap doesn't have, and that holder is then found for the message.**
- The page checks on every load that the size, study, limits and regions are in bounds, and otherwise refuses the plan.
- A file that has an unknown field, at any depth, is refused, and is told the field's name and those that are allowed there.
- Any other refused plan is told one thing that's wrong, with what's allowed. The open plan stays.
- A file is refused with no reason if it's larger than 2,000,000 bytes, or isn't a well-formed JSON object that has a list as its "layout".

### Earlier plans

- Opening a plan puts the one before aside, unless it's empty or an untouched example. An example whose size was changed is put aside too.
- **A plan that's put aside goes first, and the nine latest always stay.** The Plan menu lists ten in order of age, apart from any that's open, under "The ten latest are kept. Save a file to keep one for good."
- **A reopened plan leaves the list, the one that was open goes first, and the rest all stay in their order.** So editing a reopened plan leaves no old copy.
- Opening a file that's just the same as an earlier plan reopens that. Undo and Redo of a reopening swap the two again, and drop none.

### Storage and Undo

- Tabs share one plan, which outlasts a crash of the browser. A reload clears Undo, and so does a change in another tab.
- A stored plan is read in spite of an unknown field. One that can't be read is reported, and another is shown. At the next change its text moves to the browser's key "plan.unread", which the page doesn't offer.
- With storage full, the page warns that changes couldn't be saved, and still opens plans.

## Known limits

- The head is a sphere, and no real cap was measured, so check the distances on your own. The common regions are rough guides, and not an atlas.
- A channel's circle is no model of light in tissue, and a region at 100% can have unsensed slivers between its spots.
- There's one range of lengths, so a deliberate short channel is flagged as too close unless the range takes it in.
- A person might find fewer groups, close more gaps, or fit more numbers on the diagram than the page does.
- Fill the gaps took up to a second on the largest plans. That was timed by hand, and no test times it.
- The diagram shrinks to fit one sheet, so a very crowded one needs large paper.
- A region name of 40 capitals runs into the next one on the diagram.
- On a touch screen of 1024 by 768, the holder's card covers the Find field, and the Diagram tab's name is cut off.
- A click that slips throws away the corners picked so far.
- With storage full, a reload can lose the plan that was put aside.
- Undo of a reopening can leave more than ten earlier plans, until a new plan, an example or a file next puts one aside.
- After Undo of New, an example or a file, editing the plan that came back leaves one old copy.
- Stet's pages are experimental. This one has only been tried in Chromium, and with emulated touches.

## The code

`stet prove --thorough` proves the claims, and `stet test --thorough --scripts` runs the tests, some of which need Chromium.

| In site/src | What it has |
|-|-|
| rules/ | These are the rules and most of the claims, with no vars or views. The parts of Fill the gaps are in filling/, and the earlier plans are called the shelf. |
| drawing/ | This has the camera, the SVG paths, and where the diagram's numbers go. |
| state/ | This has the open plan, its history, what follows from it, the pointer and the keys. |
| views/ | These are the screens, each with its styles. |
| reference/ | These are the holders' positions for the tests, and the script that wrote them. |

Tests are beside the file that they test, or at the top of site/src if their subject spans several. They share helpers.tests and samples.tests. Keep model.tests, reference/ and each spec function apart from the code that they check, however alike they look.

The page uses Stet's look, icons, data_table, zoomable, gestures, undo, uploads, tabs, menus, dialog, toasts, tooltips, shortcuts, combobox and range_slider. It leaves out three parts that might have fitted. A study isn't set with a range_slider, since it needs two different sizes that are set in one step. The head isn't in a zoomable, since a drag there has to turn it or carry a sensor. There are no panes, since the sidebar gains nothing from being wider, and goes under the head on a phone.
