# Notes

## Rules that must always hold
1. No water appears or vanishes: the whole units that evaporated equal those rained out, still aloft and blown off the map, and none of those is negative.
2. Rising air never drops a smaller share of its water than it would over level ground. Climbs go by felt heights.
3. Raising hills on a level plain never gives more rain, in any season, to land that has no raised land near it, so long as no cell is near both raised land and water lower than the plain. "Near" goes by `height_smoothing_km`. A level plain is a map whose land is all at one height, and no lower than any of its water.
4. The seas that are named for a place account for all of its rain, and each really sent some.
5. Every cell gets the biome of the first row of my table that fits it, and never a guess.
6. A climate that's missing from my table is reported with all of its cells and no others, and no row fits it.
7. A wind given by cell that's the same in every cell gives exactly the answers of that wind given everywhere, whatever `wind_smoothing_km` is.
8. The air never meets a cliff. Apart from rounding, the felt heights of two cells that share a side differ by no more than the map's highest height minus its lowest, divided by n. That's the fewest cells, from 1 up, whose sides come to `height_smoothing_km`.
9. A felt height is kept in whole micrometers, and is rounded down from the exact mean by less than two of them. Where all the near cells have one height, it's exactly that.
10. No season gives a place less rain for each 30 days than its driest month.
11. Where as much air leaves a patch as enters it, the winds add no rain. That goes by the prevailing winds at the sides of the patch's cells.
12. On an even slope, air drops just the share that it would over level ground if, along the wind's own heading, it keeps its felt height, goes downhill, or warms by latitude as much as the climb cools it. Rule 3 outranks this on a step along the map's edge from water, or from land that's felt as lower than it is.

## Other rules
- A row limits the driest month if its band for it is anything but `:all`, even `:at_least(0)`.
- A band whose bounds are the wrong way around fits nothing.
- Cells with the same sea's name are one sea, even if they don't touch.
- Reading order, which is also the order that seas appear on the map, is a row at a time from the northwest.
- Every cell has the same area, whatever its latitude, and the north and south edges never join.
- A wind toward the north blows toward row 0, even if the latitudes are listed from south to north.
- Whether a cell is near goes by the product as floats give it. Three cells of 0.3 km come to a hair under 0.9, so they're within a `wind_smoothing_km` of 0.9, and a `height_smoothing_km` of 0.9 makes n 4.
- Speeds are counted in ticks of 2^−53 m/s. Winds that differ are averaged in those, so a mean that's slower than a tick is a calm. A step's heading is that of the mean of the two cells' prevailing winds, with each part rounded down to a tick, but never to a calm.
- The share that a chill drops is rounded down to parts in 2^30, but the slightest chill drops one part.
- A share of one sea's water is rounded to the nearest unit. With the unit that always falls, that's why renaming part of a sea can change the rain a little.
- Land and water of the same height and latitude are equally warm. Warmth is kept to four decimal places.
- The year is as long as its seasons add up to, and its rain isn't scaled to 365 days.
