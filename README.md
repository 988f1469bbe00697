# Fertilizer Rate Map

This page is for an agronomist who prescribes fertilizer. You paint rates on a field, and see beside it what a wide spreader that changes rate slowly would really put down. The page compares driving directions, flags patches that are too small to follow, and gives refill points and an order. It runs in the browser, with no server.

## Run it

    stet run --watch    # serves it at http://127.0.0.1:8080
    stet prove          # proves the claims
    stet test           # runs the tests, which need Chromium
    stet release        # writes the site to site/dist

It's written in Stet, whose pages are experimental, and it has only been tried in Chromium.

## Plan the example

Your first visit opens "Fazenda Boa Vista, field 7", which has 35.78 ha. Its readings and rates are made up, and aren't advice. **Field → Open the example** brings it back later.

1. Compare the two maps. The first has the painted rates, which come to 4,555 kg. The second shows where a 30 m spreader in four sections gives too much or too little. At a direction of 0°, 67.4% of the crop is on target.
2. Under **Driving directions**, press **Use the best, 60°**. Now 76.3% is on target, and the patches that are **Too small to follow** go from 9 to 5.
3. Press **Merge all**. The page says that this changes the rate on 0.75 ha, and takes the painted total from 4,555 kg to 4,545 kg. Press **Merge**. No patch is left on the list, and 79.6% is on target.
4. Say that the truck stands at the end where pass 1 finishes. Under **Refill points**, choose **Far end**. You get these stops, whose loads add up to the 4,430 kg that's spread.

   | Stop | Where | Passes | Load |
   |-|-|-|-|
   | 1 | 34 m E, 436 m N | 1–7 | 1,305 kg |
   | 2 | 678 m E, 566 m N | 8–11 | 955 kg |
   | 3 | 776 m E, 510 m N | 12–13 | 811 kg |
   | 4 | 776 m E, 440 m N | 14–20 | 1,359 kg |

5. Read the **Order**. It's for 5,000 kg in 5 bags, has 570 kg to spare, and costs R$ 13,000.00. **Print** makes the driver's job sheet.

**Drive it** plays the job. A click on the second map, or Space, charts the section that passed there.

## Plan your own field

1. Bring in a KML file with **Field → Import boundary**. Or choose **Field → New field**, and paint **Excluded** round the real boundary.
2. Under **Soil samples**, enter readings or import a CSV, and let them paint a first draft. Touch it up with the brush, the rectangle or the fill.
3. Describe the spreader, and go on as in the example. If you imported a boundary, **Field → Export for the spreader** downloads the map for its controller.
4. Press **Save** to download the field as a file. The browser keeps only the open field, so the page asks before it replaces that.

## What is proved, and what is only tested

A rule below is only tested, unless it's said to be proved. A proved rule holds for every field and spreader, whenever the code gives an answer. It isn't proved that the code never stops with an error. The proofs are about the page's [model of a spreader](#the-spreader), and not about a real one.

No proof covers the page itself: that it hands the rules what you entered, or what it draws and prints. Tests compare its figures and drawings with answers that were worked out by hand, and one follows the example above. Another drives the drawn route over generated fields, and checks each section in the cab against the ground under it.

Some things are checked as the page runs. Each number that's typed or read from a file has to be in its range. A saved field has to have the right number of cells, its boundary's grid and no crop outside that boundary, or it's refused as damaged.

## Rules that must always hold

These are proved:

1. **A section is shut off whenever any part of it is over an excluded cell,** at any angle, so no point of excluded ground gets any product.
2. **The hopper loads add up exactly to the product spread,** which is the passes' total, rounded up to a whole kilogram.
3. **No planned pass begins without enough product to finish it.**
4. **With Start end or Far end, every stop after the first is at that end of its pass, and says so if that's over 100 m from the field's end.** From the start of its pass, no crop reaches over 100 m toward that end if it gives no distance, or over 5 m more than the distance that it gives, to within a centimeter. Where the stop is on the map is only tested.
5. **Every piece of crop is counted exactly once, as on target, too little or too much.** The three add up to the crop's area, and none is negative.
6. **Painting a rate never changes which ground is excluded.** Nor does repainting from samples, or merging.
7. **Back to crop never changes ground that's already crop.**
8. **A fill covers just the clicked cell, and those that are joined to it, side to side, by cells that are painted alike and wholly inside any boundary.** So Back to crop never gets from one exclusion to another by way of ground that isn't wholly inside.
9. **No merge repaints a patch that had over 2 ha beforehand,** or one that it wasn't given. Each listed patch is a whole one, and never part of a larger.
10. **No part of a crop cell is outside the boundary or in a hole by more than a centimeter,** whatever is painted, merged, undone or opened. The proof allows only the cell's outermost 2 mm. Reading the line from the file and placing it on the map are only tested.
11. **The exported map gives every point of crop exactly its painted rate, and every point of excluded ground 0.** Each cell is in exactly one rectangle, and no rectangle goes beyond the map. Turning those into degrees and writing the files are only tested, by reading them back.

These are only tested:

12. **Refill at never changes the passes, what the ground gets or the order.** The code that works those out is never given the choice, and a test compares them under all three.
13. **The job sheet has every stop, however it's printed.** Tests can't see the browser's own preview, which has been looked at by hand with up to 1,114 stops.

## The other rules, by subject

### The field

- A field is at most 100 cells a side, and its cells are 5 to 50 m.
- New field keeps only whole cells. If that cuts a side short, the form warns you, with the sides that it will really make and the hectares left out. You can still create the field.
- New field and Import boundary both take a starting rate, clear the samples and keep the other settings. Undo goes back.
- Positions are in meters from the map's south-west corner. With a boundary, refill points are in latitude and longitude, to five decimals, but the sample list and the pointer's readout stay in meters.

### Painting

It's proved that a stroke changes only the cells that it covers, and never the boundary. A rate goes on all the crop among them. **Back to crop**, which corrects an exclusion, goes on all that are excluded and wholly inside any boundary.

These are only tested, as is which cells the brush and the rectangle cover:

- Back to crop paints at the rate in the Rate box, and stays chosen when you type another rate there.
- If it changes nothing because the ground isn't wholly inside the boundary, as with a fill on a part cell, the page says so.

### Soil samples

- A CSV's decimal mark may be a comma or a point. A file with a number like 1.200 is refused, unless another of its numbers shows that the mark is a decimal one.
- A CSV may have latitude and longitude, in decimal degrees, in place of east and north. If it has both pairs, east and north count. A mark in degrees is always a decimal one, and settles no doubt about the readings.
- Degrees are refused on a field with no boundary, with a word about Import boundary.
- The estimates between samples are only tested.

### The spreader

In the model, each section has its own rate, spreads evenly over its own strip with no overlap or drift, and shuts and opens at once. The spreader moves in steps of a quarter of a cell, and a section is shut for the whole of any step in which it touches excluded ground. Passes go straight across such ground, even a pond or a forest, and turns and headland rounds aren't planned.

Land outside the field counts as excluded, since it may be a neighbor's, and the last pass isn't moved in to fit. So one 30 m section leaves the last 20 m of an 800 m field bare, and wide sections leave a bare margin along a slanted boundary. The middle of an edge pass can lie outside the field.

These are proved:

- The spreader has the width that you entered, and its sections share that equally. Every point of crop is in some section's strip, though that section may be shut there.
- A section is only shut for a step if there's excluded ground under it, or within 2 mm of its sides.
- Wherever a section is open, it's in exactly one pass, and the passes go back and forth in turn.
- A section starts each pass at the rate that it's asked for, to within half of what its rate can change in a step. With look-ahead and a fast spreader, that can be over 100 kg/ha.
- An open section never gives more than the highest rate that it's asked for along a pass, or less than the lowest.
- After each pass, the weight spread so far is every section's rate times the area that it has covered. Only that total is rounded, up to a gram.

These are only tested:

- An open section aims at the mean of the paint under it at the middle of each step, and meets the painted rates in the order that they're driven. Its look-ahead is rounded to the nearest step. On random fields and spreaders, tests check the mean against a slow model, and the lag against the spreader's pace.
- The passes run in the direction that you entered. A test tries all 180, and finds each within 0.005°, with distances true to 1 part in 10,000.

### Too much and too little

It's proved that the areas under "Why it misses" add up to the ground that misses. These are only tested:

- How much goes under each heading is checked against a slow survey of random fields and spreaders.
- The areas count every strip, however thin. They're exact at 0° and 90°. At a slant, they're within 0.01 ha or 0.01% of the crop, whichever is larger.
- On target shows at most 99.9% if any ground misses.
- The second map has 4 by 4 spots to a cell, each colored by the point at its middle. So a strip that's under a quarter of a cell wide may not show there, or may look too wide.

### Directions

Directions are compared every 15°, along with any that you type in. One that the hopper can't manage shows "Runs out".

It's proved that the best has the most ground on target, out of those that have a pass and fit the hopper, and that a tie goes to the fewest passes. The table's figures are only tested, and so is what counts as a tie, which is about 10 cm².

### Small patches

- A patch is too small to follow if less than half of its ground under open sections is within the tolerance of its rate. Its percentage and cause are of that ground too, but its area is the whole patch's. A patch with no such ground is never listed.
- A patch's button merges it at once, at the rate that it names. A patch that's too large to merge is still listed, but its row says so, and has no button.
- Merge all is only offered if something can be merged. It asks first, giving the hectares whose rate would change, and the painted total before and after. If you agree, it does just that, as one step to undo.
- It takes the smallest patch first. Listed patches that it has joined go on together, even past 2 ha, so one can end at another rate than its row gives. The question's figures count that.
- If the field changes while the question is open, as from another tab, nothing is merged, and the page says so.

### Refills

The hopper is only refilled between passes, and **Refill at** says where. The spreader arrives loaded, so stop 1 is always before pass 1. The last pass may finish at either end.

| Refill at | The other stops are only before |
|-|-|
| Either end, the default | any pass |
| Start end, where pass 1 starts | passes 3, 5, 7 and so on |
| Far end | passes 2, 4, 6 and so on |

The ends go by the passes, and not by the compass or the road, so look at the markers again after a change of direction.

These are proved, from the weights of the passes, the hopper and the end that's chosen:

- Every pass belongs to exactly one load, in order, unless there's nothing to spread. Each load lasts to the end of its last pass, where less than a kilogram is left.
- The hopper never has more in it than it holds, to the gram, and what's left of the last load takes up room. So passes of 10.1 and 100 kg need a 101 kg hopper, since whole kilograms can't start the second with less than 100.9.
- No load could have lasted until a later chance to refill, or to the end of the job.
- A plan is refused only if the hopper can't get from one chance to refill to the next, which is one pass or a trip out and back. A hopper that holds a kilogram more than the heaviest of those always gets a plan.

These are only tested:

- The stops are as few as the choice allows, which is checked against a slow search of every plan.
- A stop is placed where its first pass starts spreading.
- If a plan is refused, no loads are planned, since a stop is never moved to the other end. The page names the pass or the two passes and the hopper that they need, and says if Either end would do.
- A short pass, as beside a leaning fence or in an L-shaped field, can start far from the truck. The page can't know where the road is, so a stop's distance runs along the passes, to the farthest that any crop reaches toward the chosen end. It's measured to the centimeter, and only given if it's over 100 m. It's shown to the nearest 10 m, and a tie such as 125 m rounds up.
- The distance is in the stop's row, on the screen and the job sheet. The note under the table then doesn't say that the refills are at that end. No stop moves for this, and no load changes.
- The table, the markers, the hopper's gauge and the directions' Loads follow the choice. It's saved with the field, and can be undone. A field that was saved without it opens with Either end.
- The table shows up to 12 stops whole. With more, it scrolls and says so.

### The order

It's proved that the order is the fewest whole bags that cover the product spread and the reserve. So it has nothing for ground that the plan leaves bare. The cost is only tested.

### The job sheet

- The sheet is the same by the Print button as by Ctrl+P, whatever is going on. It leaves out the drive, the pointer, hints, notices and any open dialog.
- Printing enters a number that's still being typed on the page, and drops a stroke that isn't finished.
- The sheet has the second map as you chose it, with its legend, and names the choice of Refill at.

### A boundary from KML

It's proved that the field starts with crop, at the starting rate, in every cell that was found to be wholly inside the boundary. These are only tested:

- Import boundary reads a KML file as Google Earth saves it, in UTF-8, so a name in another encoding loses its accented letters. If there are several polygons, you choose one by its name and area. The field takes its name, or is called "New field" if it has none.
- The map's south-west corner is at the boundary's least longitude and latitude. Degrees become meters by their WGS 84 lengths halfway up the boundary. The cells are the smallest, in whole meters, that cover it within a field's limits.
- The line is placed to the millimeter. A cell that it only touches, by coming no more than about 2 mm in, counts as inside. That no such cell is missed is checked against a slow survey.
- Both maps draw the true line. The page and the job sheet give its area, and how much of that is left out in part cells.
- A file is refused, with the reason, if it's a KMZ, has no polygon, or has unreadable coordinates in any polygon.
- A polygon is refused, with the reason, if its lines cross, it's over 5,000 m either way, or it has no whole cell inside. So is one with a hole that's outside it or inside another hole, since its area would have no clear meaning. The file's other polygons can still be chosen. Lines may touch, as where a pond meets the fence.
- The boundary is saved with the field, and which cells are inside is worked out afresh when it's opened.

### The export

The files haven't been tried on a real controller, or in a GIS.

- The export is a ZIP, named after the field, with RATES.shp, .shx, .dbf and .prj, in WGS 84 degrees.
- Cells of one rate share a polygon when they're side by side in a row. Each polygon has a whole number, RATE, in kg/ha.
- On a field with no boundary, it's refused, with a word about Import boundary.

## How long it takes

- A change takes about a tenth of a second on the example, and under a second on 2,500 ha. With sections of 25 cm on that field, it takes 10 to 20 seconds. A thousand stops add up to half a second.
- Comparing the directions can take minutes on the largest jobs.
- Merge all takes about 25 seconds on a checkerboard of 10,000 patches.
- A boundary of 2,000 points imports in a second or less, and doesn't slow painting. One of 10,000 takes about 3 seconds, and again each time that it's opened.

## The code

The code is in site/src. In rules/ are the model and its claims, with no vars or views. drawing/ turns its results into pixels, paths and words, state/ has the vars and what changes them, and views/ has the markup. Each file's tests are beside it, and the page tests share the helpers in pages.tests. Spec functions and slow models look like the code that they check, and are kept apart from it so that one slip can't change both.

| For the claims about | Read, in [rules/](site/src/rules) |
|-|-|
| the shutoff, the passes and the rates | run.stet and metering.stet |
| the loads, the stops and the order | loads.stet, ends.stet and order.stet |
| the areas and the best direction | coverage.stet and directions.stet |
| painting and the boundary | field.stet, soil.stet and boundary.stet |
| the fill and the patches | patches.stet, small_patches.stet and merging.stet |
| the export | prescription.stet |

`Boundary.new` also reads saved boundaries, so it must go on accepting what it once did, and finding the same cells. After an edit to it or to what it calls, `stet check` spends many minutes comparing it with the copy in saved/ (`stet doc SCHEMAS`).

This copy of Stet has no libraries for XML, ZIP or geometry, so rules/ has as much of each as the page needs. The page uses Stet's look, data tables, undo, dialogs, menus, tabs, toasts, tooltips, shortcuts, file buttons and icons. It leaves out extra/zoomable, since painting needs dragging and the arrow keys, and extra/panes, since the two maps have to stay the same size to be compared. The patches are a plain list and not a data table, since each is a two-line note with a button.
