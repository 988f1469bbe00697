# Fertilizer Rate Map

Paint fertilizer rates on a field, and see beside it what a wide spreader that changes rate slowly would really put down. The page compares driving directions, flags patches that are too small to follow, and gives refill points and an order. It runs in the browser, with no server, and keeps the open field there.

It's written in Stet, whose pages are experimental. This one has only been tried in Chromium.

    stet run --watch    # serves it at http://127.0.0.1:8080
    stet prove          # proves the claims
    stet test           # runs the tests, which need Chromium
    stet release        # writes the site to site/dist

## Using it

1. Start from the example, bring in a KML file with **Field → Import boundary**, or choose **Field → New field** and paint *Excluded* round the boundary. A rate leaves excluded ground alone, so correct an exclusion with *Back to crop*, which paints at the rate in the Rate box. It stays chosen when you type another rate there.
2. Under **Soil samples**, enter readings or import a CSV, and let them paint a first draft. Touch it up with the brush, the rectangle or the fill. The example's readings and rates are made up, and aren't advice.
3. Describe the spreader. The second map shows too much and too little. **Drive it** plays the job, and a click on that map, or Space, charts the section that passed there.
4. Pick a direction, merge the lettered patches, set **Refill at** to the end where the truck stands, and **Print** the job sheet. With an imported boundary, **Field → Export for the spreader** downloads the map for its controller. **Save** downloads the field as a file. The browser keeps only the open field, so the page asks before it replaces that.

## Merging patches

One rule must always hold:

- **No merge repaints a patch that had over 2 ha beforehand.**

Such a patch is still listed if the spreader can't follow it, but its row says that it's too large to merge, and has no button. Any other patch's button works at once.

**Merge all** asks first, giving the hectares whose rate would change, and the painted total before and after. If you agree, it does just that, as one step to undo. It isn't offered if nothing can be merged.

Where the request left it open:

- Merge all takes the smallest first. Listed patches that it has joined go on together, even if that's over 2 ha, so one can end at another rate than its row gives. The question's figures count that.
- If the field changes while the question is open, as from another tab, nothing is merged, and the page says so.

## Refilling where the truck stands

Two rules must always hold:

- **With Start end or Far end, every stop after the first is at that end of its pass, and says so if that's over 100 m from the field's end.**
- **The choice never changes the passes, what the ground gets or the order.**

**Refill at,** in the Refill points panel, says where the hopper can be refilled. The spreader arrives loaded, so stop 1 is always before pass 1, and the last pass may finish at either end.

| Refill at | The other stops are only before |
|-|-|
| Either end, the default | any pass |
| Start end, where pass 1 starts | passes 3, 5, 7 and so on |
| Far end | passes 2, 4, 6 and so on |

- Each load lasts for as many passes as it can, so the stops are as few as the choice allows. A stop is placed where its first pass starts spreading.
- A short pass, as beside a leaning fence or in an L-shaped field, can start far from the truck. The page can't know where the road is, so with Start end or Far end it measures along the passes, from each stop after the first to the farthest that any crop reaches toward that end. If that's over 100 m, the stop's row gives the distance, to the nearest 10 m, on the screen and the job sheet. The note under the table then doesn't say that the refills are at that end. No stop moves for this, and no load changes.
- The table, the markers, the hopper's gauge and the directions' Loads follow the choice, and the job sheet names it.
- It's saved with the field, can be undone, and stays through New field and Import boundary. A field that was saved without it opens with Either end.

Where the request left it open:

- If the hopper can't hold a trip out and back, no loads are planned, since a stop is never moved to the other end. The page names the two passes and the hopper that they need, and says if Either end would do. Such a direction shows "Runs out", and is never the best.
- The ends go by the passes, and not by the compass or the road. So look at the markers again after a change of direction.
- A stop's distance is measured to the centimeter, and a tie such as 125 m rounds up.

## The job sheet

One rule must always hold:

- **The job sheet has every stop, however it's printed.**

It's the same by the Print button as by Ctrl+P, and whatever is going on. The drive, the pointer, hints, notices and any open dialog are left out. Printing enters a number that's still being typed on the page, and drops a stroke that isn't finished. The second map is the one that's chosen above it, with its legend.

## A field that comes in by GPS

Three rules must always hold:

- **No part of a crop cell is outside the boundary or in a hole, by more than a centimeter,** whatever is painted, merged, undone or opened.
- **The exported map gives every point of crop exactly its painted rate, and every point of excluded ground 0.**
- **A fill with Back to crop never changes an exclusion that's joined to the clicked one only by cells that aren't wholly inside the boundary.**

**Field → Import boundary** reads a KML file as Google Earth saves it. KML files are read as UTF-8, so a name in another encoding loses its accented letters. If it has several polygons, choose one by its name and area. As with New field, you give a starting rate, the samples are cleared, the other settings stay, and Undo goes back. The field takes the polygon's name.

- The map's south-west corner is at the boundary's least longitude and latitude. Degrees become meters by their WGS 84 lengths halfway up the boundary. The cells are the smallest, from 5 to 50 whole meters, that cover it in at most 100 a side.
- A cell is crop only if all of it is inside the boundary and out of its holes. Touching the line counts as inside. Both maps draw the true line, and the page and the job sheet give its area, and how much of that is left out in part cells.
- *Back to crop* changes only cells that are wholly inside, and the page says so if a stroke changes nothing for that reason. Its fill spreads only through excluded cells that are wholly inside. On any other excluded cell it changes nothing, and says why.
- A file is refused, with the reason, if it's a KMZ, or has no polygon or unreadable coordinates. So is a boundary whose lines cross, that's over 5,000 m either way, or that has no whole cell inside.
- The boundary is saved with the field. A saved field with crop outside its boundary is refused as damaged.

With a boundary:

- **A CSV of samples** may have latitude and longitude, in decimal degrees, in place of east and north. If it has both pairs, east and north count. A mark in degrees is always a decimal one, and settles no doubt about the readings.
- **Refill points** are given as latitude and longitude, to five decimals.
- **Field → Export for the spreader** downloads a ZIP, named after the field, with RATES.shp, .shx, .dbf and .prj, in WGS 84 degrees. Its polygons cover the whole map with no gap or overlap. Each has a whole number, RATE, in kg/ha, which is 0 on excluded ground.

Without a boundary, degrees and the export are refused, with a word about Import boundary.

Where the request left it open:

- A polygon with no name makes a field called "New field".
- Lines may touch, as where a pond meets the fence. A hole that's outside its polygon, or inside another hole, is refused, since the area would have no clear meaning.
- Unreadable coordinates in any polygon refuse the whole file. A polygon that's refused for its shape or size doesn't keep the others from being chosen.
- The line is placed to the millimeter, and counts as touching a cell if it comes no more than about 2 mm into it.
- The sample list and the pointer's readout stay in meters.
- Cells of one rate share a polygon in the export when they're side by side in a row.

## The rules it keeps

These are proved for every field and spreader, whenever the code gives an answer. It isn't proved that it never stops with an error. They're about the page's model of a spreader, whose sections shut at once and throw nothing beyond their own strips.

**The shutoff and the passes** ([run.stet](site/src/rules/run.stet))

- **A section is shut off whenever any part of it is over an excluded cell,** at any driving angle, so no point of excluded ground gets any product.
- It's open everywhere else. A section is only shut for a step if there's excluded ground under it, or within 2 mm of its sides.
- The spreader has the width that was entered, and its sections share that equally. Every point of crop is in some section's strip, though that section may be shut there.
- Wherever a section is open, it's in exactly one pass, and the passes go back and forth in turn.
- After each pass, the weight spread so far is every section's rate times the area that it has covered. Only that total is rounded, up to a gram.

**The hopper** ([loads.stet](site/src/rules/loads.stet)). The loads are planned from those same weights, the spreader's hopper and the end that's chosen.

- **The hopper loads add up exactly to the product spread,** which is the passes' total, rounded up to a whole kilogram.
- **No planned pass begins without enough product to finish it.**
- Every pass belongs to exactly one load, in order, unless there's nothing to spread. Each load lasts to the end of its last pass, where less than a kilogram is left.
- The hopper never has more in it than it holds, to the gram, counting what's left of the last load.
- **With Start end, every stop after the first is before a pass that goes the same way as pass 1. With Far end, it's before one that goes the other way.** It's only tested that the stop is where its pass starts spreading.
- **No such stop is farther from the chosen end than it says** ([ends.stet](site/src/rules/ends.stet)). From the start of its pass, no crop reaches over 100 m toward that end if it gives no distance, or over 5 m more than the distance that it gives, to within a centimeter. That a distance isn't too long, or given needlessly, is only tested.
- No load could have lasted until a later chance to refill, or to the end of the job. That this gives the fewest stops is only tested, against a slow search of every plan.
- A plan is refused only if the hopper is too small to get from one chance to refill to the next, which is one pass or a trip out and back. A hopper that holds a kilogram more than the heaviest of those always gets a plan.

**The areas** ([coverage.stet](site/src/rules/coverage.stet))

- **Every piece of crop is counted exactly once, as on target, too little or too much.** The three add up to the crop's area exactly, and none is negative. The areas under "Why it misses" add up to the ground that misses.
- How much goes under each heading is only tested, against a slow survey of random fields and spreaders.

**The boundary** ([field.stet](site/src/rules/field.stet), [boundary.stet](site/src/rules/boundary.stet))

- **No point of a crop cell is outside the boundary's line or in a hole, apart from the cell's outermost 2 mm.** That holds for every field, however it was painted, merged or opened. Reading the line and its holes from the file, and placing their degrees on the map, are only tested.
- A field starts with crop, at the starting rate, in every cell that was found to be wholly inside. That no such cell is missed is only tested, against a slow survey.
- Painting never changes a field's boundary.

**The export** ([prescription.stet](site/src/rules/prescription.stet))

- **Every cell of the map is in exactly one exported rectangle, which has its painted rate, or 0 if it's excluded.** No rectangle goes beyond the map. Turning them into degrees and writing the files is only tested, by reading them back. The files haven't been tried on a real controller, or in a GIS.

**Other rules**

- The order is the fewest whole bags that cover the product and the reserve ([order.stet](site/src/rules/order.stet)).
- **Painting a rate never changes which ground is excluded** ([field.stet](site/src/rules/field.stet)). Nor does repainting from soil samples, or merging patches.
- **Back to crop never changes ground that's already crop.**
- A stroke changes only the cells that it covers. A rate goes on all the crop among them, and Back to crop on all that are excluded, unless they aren't wholly inside the boundary. Which cells the brush and the rectangle cover is only tested.
- **A fill covers just the clicked cell, and those that are joined to it, side to side, by cells that are painted alike and wholly inside any boundary** ([patches.stet](site/src/rules/patches.stet)).
- **A merge changes only cells of the patches that it's given, and of none that has over 2 ha. Each listed patch is a whole one,** and never part of a larger. The rate that a patch gets, that it's merged at all, and the figures that Merge all asks about are only tested.
- A section starts each pass at the rate that it's asked for. What's proved is that its first open step is off by at most half of what its rate can change in a step. With look-ahead and a fast spreader, that can be over 100 kg/ha.
- An open section never gives more than the highest rate that it's asked for along a pass, or less than the lowest.
- Of the directions in the table that have a pass and fit the hopper, the best has the most ground on target. A tie, to within about 10 cm², goes to the fewest passes. The choosing is proved. The table's figures, and what counts as a tie, are only tested.

### Where the proofs stop

- **The rate that an open section gives is only tested:** the mean that it aims at, its lag, its look-ahead, and that it meets the painted rates in the order that they're driven. On random fields and spreaders, tests check the mean against a slow model and the lag against the spreader's pace. The weights are proved from those rates.
- **That the passes run in the direction that was entered is only tested.** A test tries all 180, and finds each within 0.005°, with distances true to 1 part in 10,000.
- **No proof covers the page:** that it hands the rules what was entered, or what it draws and prints. The page tests compare its figures and drawings with answers that were worked out by hand. Another test drives the route that's drawn over generated fields, and checks each section in the cab against the ground under it.
- **The job sheet is only tested.** Page tests find every stop on the page before any printing begins, and compare the sheet at rest with one that's printed during a drive, a stroke, a dialog and so on. They can't see the browser's own preview, which has been looked at by hand, with up to 1,114 stops.
- **No claim says that Refill at leaves the passes, the ground and the order alone.** The code that works those out is never given the choice, and a page test compares them under all three.
- **Checked at run time:** that each number that's typed or read from a file is in its range, that a saved field has the right number of cells, and that it has its boundary's grid and no crop outside that. Which cells are inside is worked out afresh from the saved polygon.

All the rest is only tested: where on the map the refills are, the hopper's gauge, which patches are too small to follow, the cap of 99.9%, the soil estimates, the cost, New field's warning, a boundary's cell size and areas, which boundaries are refused, and files.

## Its limits, and what the brief left open

- **The last pass isn't moved in to fit.** Land outside the field counts as excluded, since it may be a neighbor's, so a section that overhangs it stays shut. One 30 m section leaves the last 20 m of an 800 m field bare.
- **Passes go straight across excluded ground,** such as a pond or a forest, with their sections shut.
- **The order covers only what the plan spreads,** and the reserve. It has nothing for ground that the plan leaves bare.
- **The hopper is only refilled between passes,** at an end that Refill at allows. If the passes from one chance to the next need more than it holds, no loads are planned, and the page says why.
- The refill table shows up to 12 stops whole. With more, it scrolls and says so, and the job sheet has them all. A thousand stops add up to half a second to each change.
- **What's left in the hopper takes up room.** Passes of 10.1 and 100 kg need a 101 kg hopper, since whole kilograms can't start the second with less than 100.9.
- Each section has its own rate, aims at the mean of the paint under it at the middle of each step, and spreads evenly over its own strip, with no overlap or drift. It shuts and opens at once, and starts each pass at the right rate.
- The spreader moves in steps of a quarter of a cell, and a section is shut for the whole of any step in which it touches excluded ground. Its look-ahead is rounded to the nearest step.
- The middle of an edge pass can lie outside the field, and wide sections leave a bare margin along a slanted boundary. Turns and headland rounds aren't planned.
- Areas count all the ground, however thin a strip is. They're exact at 0° and 90°, and at a slant they're within 0.01 ha or 0.01% of the crop, whichever is larger. On target shows at most 99.9% if any ground misses.
- **The second map's picture has 4 by 4 spots to a cell,** each colored by the point at its middle. So a strip that's under a quarter of a cell wide may not show there, or may look too wide, though the figures count it truly.
- A patch is judged only by its ground under open sections. It's too small to follow if less than half of that is within the tolerance of its rate, and its percentage and cause are of that ground too. A patch with no such ground is never listed. The area shown is the whole patch's.
- Directions are compared every 15°, along with any that's typed in. The best has the most ground on target, out of those that the hopper allows.
- A CSV's decimal mark may be a comma or a point. A file with a number like 1.200 is refused, unless another of its numbers shows that the mark is a decimal one.
- **New field keeps only whole cells.** Whenever that cuts a side short, the form warns of it, with the sides that it will really make and the hectares left out. The field can still be created.
- A field is at most 100 cells a side, and its cells are 5 to 50 m. Without a boundary, positions are in meters from the south-west corner, and not GPS coordinates. A change takes about a tenth of a second on the example, under a second on a 2,500 ha field, and 10 to 20 seconds on that field with sections of 25 cm. Comparing the directions can take minutes on the largest jobs. Merge all takes about 25 seconds on a checkerboard of 10,000 patches.
- A boundary of 2,000 points imports in a second or less, and doesn't slow painting. One of 10,000 takes about 3 seconds, and again each time that it's opened.

## The code

In site/src, rules/ has the model and its claims, with no vars or views. drawing/ turns its results into pixels and paths, state/ has the vars, and views/ has the markup. This copy of Stet has no libraries for XML, ZIP or geometry, so rules/ has as much of each as the page needs.

`Boundary.new` also reads saved boundaries, so it must go on accepting what it once did, and finding the same cells. After an edit to it or to what it calls, `stet check` spends many minutes comparing it with the copy in saved/ (`stet doc SCHEMAS`).

The page uses Stet's look, data tables, undo, dialogs, menus, tabs, toasts, tooltips, shortcuts, file buttons and icons. It leaves out extra/zoomable, since dragging and the arrow keys are needed for painting, and extra/panes, since the two maps have to stay the same size to be compared. The patches are a plain list and not a data table, since each is a two-line note with a button.
