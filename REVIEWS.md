# Reviews

## 2027-01-08, at 6b8f69b

One small bug, in the printout. No wrong load, order, area or exported rate was found.

### What was tried

All of it was on the built page, in Chromium.

- About 240 random fields and spreaders, at any direction and all three refill ends, against a separate model of the passes, the kilograms, the area on target and the fewest stops. They agreed, apart from under a kilogram on two, where the model shut a section for less than 10 mm² of an excluded corner.
- 14 random boundaries with holes, painted, exported and read back. Every cell had its rate once, and no rate lay outside the line or in a hole.
- About 40 odd KML and CSV files, and saved fields that were damaged, cut short or older.
- Save, Open twice, Undo, Redo, a reload, two tabs, and a full storage, which the page reports.
- 2,500 ha at 6,000 kg/ha with the largest order, a boundary of 30,000 points, 5,000 samples, a field at rate 0, one with no crop, and a job sheet of 53 stops as a PDF.

### Bug

**A job sheet that's printed while the drive is playing loses most of its second map.**

- Input: on the example, press Drive it, wait about 4 seconds, and print.
- Right answer: the same sheet as at any other time, with "What the ground gets" for the whole field. The sheet's figures are for the whole job, and it leaves out the spreader and the cab.
- What it did: everything past pass 4 of 25 was flat brown, which isn't in the legend and looks much like "Too little", above "On target 67.4%". The stops and the order were right.

### For the owner to decide

The page does each of these as the ticket or README.md says, but they could hurt a user.

1. **With Start end or Far end, a stop can be hundreds of meters from that end, with no warning.** It goes where its pass starts spreading, and a short pass starts partway along the field. Should such a stop be flagged, moved to the road, or avoided by refilling sooner?
   - Import a field 1.6 km long that leans 2° from north: -12.5600, -55.7195; -12.5600, -55.7140; -12.5455, -55.7145; -12.5455, -55.7200. Use 150 kg/ha, 0°, 30 m in three sections, a 3,000 kg hopper and Far end. Stops 2 to 5 are at the north end. Stop 6 is at -12.54942, -55.71446, on the side fence, 430 m from it. Stop 1, "where pass 1 starts", is 610 m from the south end.
   - On 800 by 600 m with that rate and spreader, exclude the north-east 300 m wide by 450 m. With an 1,100 kg hopper and Far end, stops 2 to 5 are at 599 m N, and stop 6 is at 765 m E, 149 m N, nearer the start end.
2. **Passes go straight over a river.** With a strip 30 m wide excluded right across 800 by 600 m, all 27 passes cross it, and each load counts on that. Neither the page's alerts nor the job sheet mention it.
3. **The order leaves out ground that the plan leaves bare.** One 30 m section on 800 by 600 m at 150 kg/ha leaves 1.20 ha bare, and the order is worked out from 7,020 kg, of 7,200 painted. The summary shows both. A driver who moves the last pass in needs 180 kg more, and the 2% reserve is 140.
4. **A CSV that mixes its marks can be misread.** With readings of 1.200 and 45, and an east of 100.5, the first reading is taken as 1.2 with no warning.

A smaller thing: a KML file in ISO-8859-1 imports with the right shape, but its name "Talhão" loses its accented letter. Google Earth doesn't save that way.
