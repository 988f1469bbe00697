# Reviews

## 2027-01-08, at 6b8f69b

One small bug, in the printout. No wrong load, order, area or exported rate was found.

### What was tried

All of it was on the built page, in Chromium.

- About 240 random fields and spreaders, at any direction and all three refill ends, against a separate model of the passes, the kilograms, the area on target and the fewest stops. They agreed, apart from under a kilogram on two, where the model shut a section for less than 10 mm² of an excluded corner.
- 14 random boundaries with holes, painted, exported and read back. Every cell had its rate once, and no rate lay outside the line or in a hole.
- About 40 odd KML and CSV files, and saved fields that were damaged, cut short or older.
- Save, Open twice, Undo, Redo, a reload, two tabs, and a full storage, which the page reports.
- 2,500 ha at 6,000 kg/ha with the largest order, a boundary of 30,000 points, 5,000 samples, a field at rate 0, one with no crop, and a job sheet of 53 stops as a PDF.

### Bug

**A job sheet that's printed while the drive is playing loses most of its second map.**

- Input: on the example, press Drive it, wait about 4 seconds, and print.
- Right answer: the same sheet as at any other time, with "What the ground gets" for the whole field. The sheet's figures are for the whole job, and it leaves out the spreader and the cab.
- What it did: everything past pass 4 of 25 was flat brown, which isn't in the legend and looks much like "Too little", above "On target 67.4%". The stops and the order were right.

### For the owner to decide

The page does each of these as the ticket or README.md says, but they could hurt a user.

1. **With Start end or Far end, a stop can be hundreds of meters from that end, with no warning.** It goes where its pass starts spreading, and a short pass starts partway along the field. Should such a stop be flagged, moved to the road, or avoided by refilling sooner?
   - Import a field 1.6 km long that leans 2° from north: -12.5600, -55.7195; -12.5600, -55.7140; -12.5455, -55.7145; -12.5455, -55.7200. Use 150 kg/ha, 0°, 30 m in three sections, a 3,000 kg hopper and Far end. Stops 2 to 5 are at the north end. Stop 6 is at -12.54942, -55.71446, on the side fence, 430 m from it. Stop 1, "where pass 1 starts", is 610 m from the south end.
   - On 800 by 600 m with that rate and spreader, exclude the north-east 300 m wide by 450 m. With an 1,100 kg hopper and Far end, stops 2 to 5 are at 599 m N, and stop 6 is at 765 m E, 149 m N, nearer the start end.
2. **Passes go straight over a river.** With a strip 30 m wide excluded right across 800 by 600 m, all 27 passes cross it, and each load counts on that. Neither the page's alerts nor the job sheet mention it.
3. **The order leaves out ground that the plan leaves bare.** One 30 m section on 800 by 600 m at 150 kg/ha leaves 1.20 ha bare, and the order is worked out from 7,020 kg, of 7,200 painted. The summary shows both. A driver who moves the last pass in needs 180 kg more, and the 2% reserve is 140.
4. **A CSV that mixes its marks can be misread.** With readings of 1.200 and 45, and an east of 100.5, the first reading is taken as 1.2 with no warning.

A smaller thing: a KML file in ISO-8859-1 imports with the right shape, but its name "Talhão" loses its accented letter. Google Earth doesn't save that way.

## 2027-01-08, second review, at 7ac2c17

Two bugs: the Print button leaves most of the stops off a long job sheet, and a double click on Merge all merges too much. No wrong figure was found.

### What was tried

All of it was on the built page, in Chromium, and on what the first review left out.

- 140 random jobs against a separate model: too much and too little, their three causes, which patches are listed, the percentage and cause of 236 patches, the cost, and every cell of a repaint from soil samples. All agreed. The hopper's gauge stayed within the hopper and ended at 0, and Merge all changed no exclusion.
- Printing through the browser's own preview, by the button and by Ctrl+P, with up to 167 stops and with a number half entered. Also a PDF in dark mode.
- 30 mixed changes undone and redone, strokes that leave the map or meet an Undo, double clicks, a finger on a phone, refused entries, sorting and paging the samples, one KML file after another, odd names, and ten odd CSV files.
- 2,500 ha painted as a checkerboard and merged, and at 45° with 16 sections.

### Bugs

**1. With about 84 stops or more, the Print button puts only 16 of them on the job sheet.**

- Input: from the example, make a New field of 3,000 by 2,000 m at 150 kg/ha, and leave the spreader as it is. That gives 100 stops of 900 kg. Press the page's **Print** button.
- Right answer: all 100 stops. README.md says of a long table that "the job sheet has them all".
- What it did: it printed stops 1 to 16, then "[… +84]" and blank paper, on six pages. The driver has no place or load for passes 17 to 100.
- Ctrl+P on the same job isn't affected, and 83 stops printed whole by the button.
- To see it, look at the preview that the button opens. A PDF that's made by the DevTools protocol has every stop. Without a screen, Chromium shows the preview if it's given `--ozone-platform=headless` in place of `--headless`.

**2. A double click on Merge all also repaints a patch that wasn't listed.** This one is small.

- Input: on the example, double-click **Merge all**.
- Right answer: just the listed patches are merged, as one step to undo. A double click on a single patch's button merges just that patch.
- What it did: it also repainted 0.71 ha from 50 to 100 kg/ha, which only became too small through the first merge. One Undo took back only that part.

### For the owner to decide

1. **New field drops what's left of each side after the last whole cell, and the order is short by that much.** 1,019 by 619 m is 63.08 ha, and becomes 60.00. 2,549 by 549 m is 139.94 ha, and becomes 125.00, so at 150 kg/ha the order is 20,000 kg for a field that needs 20,991. The form shows the smaller area, but neither it nor README.md says that ground was dropped. An imported boundary does say how much is left out. Should New field too?
2. **Merge all can flatten most of a map, at rates that its rows don't show.** On the example, set the five soil rates to 2,500, 2,000, 1,500, 1,000 and 500 kg/ha, as for lime, and repaint. 23 patches are "too small", with 28 of the 36 ha, and one of them has 7.34 ha. Merge all leaves 97% of the field at 1,000 kg/ha, and the painted total falls from 45,325 to 35,650 kg. Eight rows say "Merge into 1500", and no ground ends at that rate. It can be undone, but nothing warns of it. Should it ask first, or leave large patches alone?

A smaller thing: on 2,500 ha with sections of 25 cm, the directions say "Comparing…" for two minutes. README.md gives only the 10 to 20 seconds that a change takes there.
