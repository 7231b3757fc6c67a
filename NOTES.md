# Notes

## Open questions about the spec
- **Does a sea cell have a biome?** The spec says "every cell", so it does. Each row of the table is for land or for water, so that a warm, wet sea isn't called a forest. A table with no row for water has its sea cells reported as missing.
- **Does air bring water from beyond the map?** The spec's sum has no term for that, so air arrives dry, and the year starts with dry air. A map with only a strip of sea upwind needs a higher evaporation rate.
- **Is a biome chosen by the year or by the season?** By the year's rain and its mean warmth. So a table can't tell a monsoon from steady rain.

## Rules that must always hold
1. No water appears or vanishes: the whole units that evaporated equal those rained out, still aloft and blown off the map, and none of those is negative.
2. Rising air never drops a smaller share of its water than it would over level ground.
3. Raising hills on a level plain never makes the rest of that plain wetter, in any season. A level plain is a map whose land is all at one height, and no lower than any of its water.
4. The seas that are named for a place account for all of its rain, and each really sent some.
5. Every cell gets the biome of the first row of my table that fits it, and never a guess.
6. A climate that's missing from my table is reported with all of its cells, and no others.

## Other rules
- Cells with the same sea's name are one sea, even if they don't touch.
- Seas that sent a place equal amounts are listed in the order that they first appear on the map, reading from the northwest. Missing climates and their cells are in that order too.
- Every cell has the same area, whatever its latitude, and the north and south edges never join.
- Land and water of the same height and latitude are equally warm. Warmth is kept to four decimal places.
- A share of water is rounded to the nearest unit, but at least one unit falls each time that a sea's water passes over a cell. So renaming part of a sea can change the rain by that rounding.
- The year is as long as its seasons add up to, and its rain isn't scaled to 365 days.
- A table sees warmth and rain rounded down to whole degrees and millimeters. A band whose bounds are the wrong way around fits nothing.
- Asking about a place that's off the map, or a season that wasn't given, panics.
