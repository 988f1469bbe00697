# Fertilizer Rate Map

Paint fertilizer rates on a field, and see beside it what a wide spreader that changes rate slowly would really put down. The page compares driving directions, flags patches that are too small to follow, and gives refill points and an order. It runs in the browser, with no server, and keeps the open field there.

It's written in Stet, whose pages are experimental. This one has only been tried in Chromium.

    stet run --watch    # serves it at http://127.0.0.1:8080
    stet prove          # proves the claims
    stet test           # runs the tests, which need Chromium
    stet release        # writes the site to site/dist

## Using it

1. Start from the example, or choose **Field → New field** and paint *Excluded* round the boundary.
2. Under **Soil samples**, enter readings or import a CSV, and let them paint a first draft. Touch it up with the brush, the rectangle or the fill. The example's readings and rates are made up, and aren't advice.
3. Describe the spreader. The second map shows too much and too little. **Drive it** plays the job, and a click on that map charts the section that passed there.
4. Pick a direction, merge the lettered patches, and **Print** the job sheet. **Save** downloads the field as a file.

## The rules it keeps

These are proved for every input, for calls that return. It isn't proved that the code never panics.

- **A section is shut off whenever any part of it is over an excluded cell,** at any driving angle and to the millimeter, so no point of excluded ground gets any product ([run.stet](site/src/rules/run.stet)). That a section is open everywhere else, and that the passes have the width and bearing that were entered, are only tested.
- **The hopper loads add up exactly to the product spread,** which is rounded up once to a whole kilogram ([loads.stet](site/src/rules/loads.stet)).
- **No planned pass begins without enough product to finish it.** No load is larger than the hopper, and with what's left of the last one it's less than a kilogram over. There's always a plan if every pass fits in the hopper. These proofs start from each pass's weight in grams. Working out that weight is only tested.
- The order is the fewest whole bags that cover the product and the reserve ([order.stet](site/src/rules/order.stet)).

All the rest is only tested: how the rate lags along a pass, the areas on and off target, the ranking of directions, the small patches, where on the map a refill is, the soil estimates, the cost, files, and everything that the page draws. The page tests compare its figures and drawings with answers that were worked out by hand.

## What the brief left open

- **Land outside the field counts as excluded,** since it may be a neighbor's. So wide sections leave a bare margin along a slanted boundary, which the summary reports.
- **The hopper is only refilled between passes,** at whichever end the next one starts. If one pass needs more than it holds, no loads are planned, and the page says why.
- Each section has its own rate, aims at the mean of the paint under it, and spreads evenly over its own strip, with no overlap or drift. It shuts and opens at once, and starts each pass at the right rate.
- The spreader moves in steps of a quarter of a cell, and a section is shut for the whole of any step in which it touches excluded ground. Areas are counted at 16 spots in each cell.
- Passes are straight, even across excluded ground, and the middle of an edge pass can lie outside the field. Turns, detours and headland rounds aren't planned.
- A patch is too small to follow if less than half of it is within the tolerance of its rate.
- Directions are compared every 15°, along with any that's typed in. The best has the most ground on target, out of those that the hopper allows.
- A field is at most 100 cells a side, and its cells are 5 to 50 m. Positions are in meters from the south-west corner, and not GPS coordinates. A change takes about a tenth of a second on the example, and several seconds on a 2,500 ha field with sections of 25 cm.

## The code

In site/src, rules/ has the model and its claims, with no vars or views. drawing/ turns its results into pixels and paths, state/ has the vars, and views/ has the markup.

The page uses Stet's look, data tables, undo, dialogs, menus, tabs, toasts, tooltips, shortcuts, file buttons and icons. It leaves out extra/zoomable, since dragging and the arrow keys are needed for painting, and extra/panes, since the two maps have to stay the same size to be compared. The patches are a plain list and not a data table, since each is a two-line note with a button.
