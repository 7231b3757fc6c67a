# Notes

## Open questions about the spec
- **Does a sea cell have a biome?** The spec says "every cell", so it does. Each row of the table is for land or for water, so that a warm, wet sea isn't called a forest. A table with no row for water has its sea cells reported as missing.
- **Does air bring water from beyond the map?** The spec's sum has no term for that, so air arrives dry, and the year starts with dry air. A map with only a strip of sea upwind needs a higher evaporation rate.
- **Is a biome chosen by the year or by the season?** By the year's rain and its mean warmth. So a table can't tell a monsoon from steady rain.

## Rules that must always hold
1. No water appears or vanishes: the whole units that evaporated equal those rained out, still aloft and blown off the map, and none of those is negative.
2. Rising air never drops a smaller share of its water than it would over level ground.
3. A mountain never makes the plain behind it wetter.
4. The seas that are named for a place account for all of its rain, and each really sent some.
5. Every cell gets the biome of the first row of my table that fits it, and never a guess.
6. A climate that's missing from my table is reported with all of its cells, and no others.
