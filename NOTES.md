# Notes

## Open questions
- Should smoothing keep a wind's or a slope's trend at the map's edge? It only counts the cells on the map, so it flattens both there. An eddy that runs off the map can then get half as much rain again within `wind_smoothing_km` of the edge, and a slope isn't felt as even within `height_smoothing_km` of it.
- Should winds be smoothed over a few cells even when the cells are large? A sharp step in the wind that isn't along a row, a column or a diagonal is a staircase, and as the cells give it, air does pile up at its corners. On 200 km cells those can get three times the rain.

## Rules that must always hold
1. No water appears or vanishes: the whole units that evaporated equal those rained out, still aloft and blown off the map, and none of those is negative.
2. Rising air never drops a smaller share of its water than it would over level ground. Climbs go by felt heights.
3. Raising hills on a level plain never gives more rain, in any season, to land that has no raised land near it, so long as no cell is near both raised land and water lower than the plain. "Near" goes by `height_smoothing_km`. A level plain is a map whose land is all at one height, and no lower than any of its water.
4. The seas that are named for a place account for all of its rain, and each really sent some.
5. Every cell gets the biome of the first row of my table that fits it, and never a guess.
6. A climate that's missing from my table is reported with all of its cells and no others, and no row fits it.
7. A wind given by cell that's the same in every cell gives exactly the answers of that wind given everywhere, whatever `wind_smoothing_km` is.
8. The air never meets a cliff. Apart from rounding, the felt heights of two cells that share a side differ by no more than the map's highest height minus its lowest, divided by n. That's the fewest cells, from 1 up, whose sides come to `height_smoothing_km`.
9. A felt height is rounded by a centimeter at most. Where all the near cells have one height, it's exactly that.
10. No season gives a place less rain for each 30 days than its driest month.
11. Where as much air leaves a patch as enters it, the winds add no rain. That goes by the prevailing winds at the sides of the patch's cells.
12. On an even slope, air drops just the share that it would over level ground if, along the wind's own heading, it keeps its felt height, goes downhill, or warms by latitude as much as the climb cools it. Rule 3 outranks this on a step along the map's edge from water, or from land that's felt as lower than it is.

## Other rules
- Water cells have biomes too, and need a row of their own in the table. A table with no row for water has them reported as missing.
- Air from beyond the map is dry, and so is the air at the year's start.
- A biome goes by the year's rain, its mean warmth and its driest month. That's the least rain that any season, however short, gives for each 30 days, rounded down to whole millimeters.
- A row limits the driest month if its band for it is anything but `:all`, even `:at_least(0)`.
- Cells with the same sea's name are one sea, even if they don't touch.
- Seas that sent a place equal amounts are listed in the order that they first appear on the map, reading from the northwest. Missing climates and their cells are in that order too.
- Every cell has the same area, whatever its latitude, and the north and south edges never join.
- A wind toward the north blows toward row 0, even if the latitudes are listed from south to north.
- Whether a cell is near goes by the product as floats give it. Three cells of 0.3 km come to a hair under 0.9, so they're within a `wind_smoothing_km` of 0.9, and a `height_smoothing_km` of 0.9 makes n 4.
- Winds that differ are averaged in steps of 2^−53 m/s, so a mean that's slower than that is a calm.
- A step's heading is that of the mean of the two cells' prevailing winds, with each part rounded down to a step of 2^−53 m/s, but never to a calm.
- Felt heights are kept in whole micrometers, and are less than two of those below the exact mean.
- The share that a chill drops is rounded down to parts in 2^30, but the slightest chill drops one part.
- Land and water of the same height and latitude are equally warm. Warmth is kept to four decimal places.
- A share of water is rounded to the nearest unit, but at least one unit falls each time that a sea's water passes over a cell. So renaming part of a sea can change the rain by that rounding.
- The year is as long as its seasons add up to, and its rain isn't scaled to 365 days.
- A table sees warmth and rain rounded down to whole degrees and millimeters. A band whose bounds are the wrong way around fits nothing.
- Asking about a place that's off the map, or a season that wasn't given, panics.
