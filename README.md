# Cap Layout

A web page for planning the head cap of an fNIRS study, in which weak infrared light is shone into the scalp and detected a few centimeters away. You snap sources and detectors into the holders on a head that turns, and outline the regions that you care about. The page finds the channels at each cap size, shows the gaps, and groups the sources that can flash together. It has no server, and keeps your plan in the browser.

It's written in Stet, whose pages are experimental. It has only been tried in Chromium.

    stet run --watch                  # serves it at http://127.0.0.1:8080
    stet prove --thorough             # proves the claims
    stet test --thorough --scripts    # some of the tests need Chromium
    stet release                      # writes the site to site/dist

## Using it

- **Design.** Pick a tool and click a holder. Drag a sensor to move it, or the head to turn it, and click the small picture for the flat map. Draw a region with Outline, or add a common one. Amber dots are gaps, and Fill the gaps proposes sensors for them. The bars choose the cap size, Flashing plays the groups on the head, and Instrument sets the distances.
- **Channels** has the channel table, and **Cap sizes** compares all nine sizes. Both download as CSV.
- **Diagram** has the numbered cap diagram, to print or to download as SVG.
- The top bar has examples, Undo, and a plan file to save or open. Help lists the keys.

## The rules that it keeps

| Rule | How it's checked |
|-|-|
| Each holder takes at most one sensor. | **Proved** for every layout, however it was edited or loaded. It's also proved that a free holder never refuses a sensor, and that placing, moving or removing one leaves the others in their holders. |
| Every channel joins exactly one source to one detector, and every such pair at the right distance is a channel. | **Proved**, along with no pair being listed twice. |
| Two sources that reach the same detector never share a flashing group. | **Proved**, and so is that each source is in exactly one group. That the groups are few is only tested. |
| Distances are measured along the head's curve. | **Only tested**, against lengths worked out by hand and a simulated tape. The two proofs above take these distances as given. |
| The coverage is only given as 100% if no gap was found. | **Proved.** Finding the gaps is only tested. |

The proofs are about the functions in site/src/rules, and hold for calls that return. Everything else is only tested: the holders' positions, the outlines, Fill the gaps, saving, and all that the page draws, lists and downloads. The page tests read those back and compare them with answers worked out by hand.

## What the brief left open

- **The head is a sphere** of 44 to 60 cm around, with 128 holders of the 10-5 system. No real head is one, so check the distances on your own cap. The common regions are rough guides, and not an atlas.
- **The right distance** is 25 to 40 mm in a new plan, both ends included. Lengths are rounded to 0.1 mm before they're judged. There's one range, so a deliberate short channel is flagged as too close unless the range takes it in.
- **A source reaches a detector** within 60 mm in a new plan, even one that's too close or too far to make a channel with it. The reach can't be less than the longest channel.
- **Channel numbers and groups belong to one cap size,** which the channel table, its CSV and the diagram all give. The groups may not be the fewest possible, unless the page says that they are.
- **A channel senses** the circle of scalp that has its two sensors at opposite ends. That's no model of light in tissue. Areas are counted in spots about 5 mm apart, so a smaller gap can be missed.
- **Sensors are numbered** in the order that they were placed, with no holes, so removing one renumbers the later ones of its kind.
- **Fill the gaps** only adds sensors, at the chosen size. It never uses more than the instrument has or makes a pair that's too close, and it can leave gaps that a person could close. By hand you can place more than the instrument has, and get a warning.
- A plan has up to eight regions. Tabs share one plan, and a change in one clears Undo in the others.

## The code

| In site/src | |
|-|-|
| rules/ | Geometry, layouts, channels, groups, coverage and reports, with no vars or views. The claims are here. |
| drawing/ | The camera, and SVG paths for things on a sphere. |
| state/ | The open plan and its history, what follows from it, and the pointer and the keys. |
| views/ | The screens, each with its styles. |

The page uses Stet's look, icons, data_table, zoomable, gestures, undo, uploads, tabs, menus, dialog, toasts, tooltips, shortcuts, combobox and range_slider. It leaves out two parts that might have fitted. The head isn't in a zoomable, since a drag there has to turn it or carry a sensor, so it uses gestures. And there are no panes, since the sidebar gains nothing from being wider, and has to go under the head on a phone.
