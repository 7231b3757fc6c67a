# Notes

## Open questions about the spec
- **Should noise in the wind dry a continent?** Water falls wherever two cells' winds meet, so on a fine map a little noise can turn a plain into a desert. The spec names only climbing and cooling. The alternative is to smooth the winds over a fixed distance, or to drop that rule, and either changes the rain of most maps whose winds are given by cell.
- **Must a large map cope with thousands of named lakes?** Each name is followed and stored by itself, so 3,000 of them on a million cells take 40 s and 1.6 GB for one season. The alternative is to carry all the water together and trace a place's seas when asked, which makes that call slow and changes the rounding.
- **Do tiny, fast loops of wind have to be accurate?** Whole units make them rain too much, and they can take hours. README.md has the figures. The alternative is to refuse such maps, or to solve loops in finer units, which changes the rounding and needs a new proof about hills.

## Rules that must always hold
1. No water appears or vanishes: the whole units that evaporated equal those rained out, still aloft and blown off the map, and none of those is negative.
2. Rising air never drops a smaller share of its water than it would over level ground.
3. Raising hills on a level plain never makes the rest of that plain wetter, in any season. A level plain is a map whose land is all at one height, and no lower than any of its water.
4. The seas that are named for a place account for all of its rain, and each really sent some.
5. Every cell gets the biome of the first row of my table that fits it, and never a guess.
6. A climate that's missing from my table is reported with all of its cells, and no others.

## Other rules
- Water cells have biomes too, and need a row of their own in the table. A table with no row for water has them reported as missing.
- Air from beyond the map is dry, and so is the air at the year's start.
- A biome goes by the whole year's rain and mean warmth, so a table can't tell a monsoon from steady rain.
- Cells with the same sea's name are one sea, even if they don't touch.
- Seas that sent a place equal amounts are listed in the order that they first appear on the map, reading from the northwest. Missing climates and their cells are in that order too.
- Every cell has the same area, whatever its latitude, and the north and south edges never join.
- A wind toward the north blows toward row 0, even if the latitudes are listed from south to north.
- Land and water of the same height and latitude are equally warm. Warmth is kept to four decimal places.
- A share of water is rounded to the nearest unit, but at least one unit falls each time that a sea's water passes over a cell. So renaming part of a sea can change the rain by that rounding.
- The year is as long as its seasons add up to, and its rain isn't scaled to 365 days.
- A table sees warmth and rain rounded down to whole degrees and millimeters. A band whose bounds are the wrong way around fits nothing.
- Asking about a place that's off the map, or a season that wasn't given, panics.
