# Reviews

Bugs 1 to 3 have since been fixed, and the two questions of the first review are settled.

## 2027-01-08, at 5f40f01
Two bugs were found.

**What was tried,** from callers that aren't committed:
- README.md's example through `stet add`, the demo and the benchmark.
- 5,000 small maps at the far ends of the ranges, with odd names for seas, checking the driest month, the edges of its band, the seas' sums and the budget. None panicked or was wrong.
- A million cells in seven patterns of wind, with 1 and 25 names of water. None took over 6 s.
- One landscape turned and redrawn more finely, and one year cut into more seasons or reordered.
- Small programs built against the package from before and after the driest month.

### Bug 1: a slanting wind rains as if it climbed, where it blows level or downhill
**Input.** The default physics, 300 by 300 cells of 10 km, every row at latitude 20, and one season of 365 days. A cell is sea if `column < row`. Any other is land at `max(0, 2000 - 100 * (column + row - 299).abs())` meters, which is a straight ridge that runs northeast from the coast. The wind everywhere is `Wind { east: 6.0, north: 6.0 }`, so it blows exactly along the ridge.

**The right answer.** After the coast, the air keeps its height and its warmth. So the ridge's flank should get somewhat less than level land would, by about the same part all the way along. That's what happens when the landscape faces east: with sea where `column < 150`, land at `max(0, 2000 - 141 * (row - 150).abs())` and `Wind { east: 8.5 }`, the cells (172, 143) and (257, 143) each get 0.65 of level land's rain. SPEC.md has air drop its water "when climbing or cooling", and deserts lie behind mountains.

**What it did.** These cells are all at a felt height of 1,000 m, on one line of the wind.

| Cell | Inland | Rain | If all the land is at 0 m | The same ridge in 2 km cells |
|-|-|-|-|-|
| (160, 129) | 220 km | 3,772 mm | 970 mm | 3,729 mm |
| (220, 69) | 1,070 km | 556 mm | 721 mm | 259 mm |
| (270, 19) | 1,770 km | 216 mm | 562 mm | 44 mm |

- So there's a rainforest and then a desert, with no mountain between them, and both go away if the map is turned by 45°. Finer cells make it worse, though README.md promises "much the same rain belts and shadows however finely it's drawn".
- With `Wind { east: 7.0, north: 5.0 }`, the cell (170, 139) is on the lee side, where the wind blows downhill. It gets 2,887 mm, and level land gets 916. README.md says that "air going downhill drops the same share as over level ground".
- A slight slant is enough. On the map that faces east, make the land `max(0, 2000 - 34 * (4 * (row - 150) + column - 150).abs())` and the wind `Wind { east: 8.0, north: 2.0 }`, which is along that ridge. The cell (180, 135) gets 1,775 mm, and level land gets 793.

### Bug 2: some programs that don't name the driest month no longer build
The ticket says that such a program "still compiles, and gets exactly today's answers". Each of these works at af18d97.
- `rules.any(rule => rule.fits(conditions))`, on a parameter `rules: [Rule<Int>]`, in a file that says `must only panic explicitly` or `must not panic`. `stet prove` passed. It now can't prove what `fits` requires, and says that a release rejects the program.
- `Rule { biome, on, celsius, rain_mm } = rule` now fails to compile, with `fields-left`. A `Rule` that's printed, or written as JSON, also gains `driest_month_mm`. These may be the price of the band, but neither README.md nor NOTES.md warns of them.

### For the owner to decide
These follow the rules as they're written, but could hurt a user.
- **Steady rain can look like a dry season.** The air is dry at the year's start, so a short first season sets the driest month. On the ticket's map, in a wind of 6 m/s for 360 days, column 10 gets 1,221 mm. Its driest month is 101 mm if that's one season, 95 if it's 12, and 24 if it's 360, and 77 with 52 seasons of a week. The usual table makes five cells forest with one season or 12, two with 52, and none with 360. Swapping the two seasons of the ticket's case 1 turns column 12 from forest to savanna. README.md doesn't mention the dry start. Should the year start with the air that it ends with?
- **The message for a missing climate hides the reason.** In the ticket's case 6 it says "no row for land at 26 °C with 1132 mm of rain", though the table has a row for 800 mm and up. This is the open question in NOTES.md.

The limits that the owner has already accepted are as README.md gives them. 973 names of water on a million cells took 29 s, and a wrapped row of 256 cells a meter wide rained 1% too much. Raising a low lake's rim by 500 m gave the plain beyond it 5% more rain. In looping winds, each further name took up to 115 ms, and not 30.

## 2027-01-08, second review, at f559c67
One more bug was found, and one more case of bug 1. The code is as it was, so bugs 1 and 2 are still open.

**What was tried,** from callers that aren't committed:
- Winds given by cell over level maps, where the right rain is known: bands, eddies and belts that meet, each at several sizes of cell, and the first two turned by 45°.
- 600 random maps mirrored both ways, and those that wrap moved around the seam. No cell's rain changed by 0.1 mm.
- Tuples, Bools and optionals as names of seas, with `none` among them, and optional biomes. All were right.
- A caller's `stet release`, which passed, and a JavaScript build, which gave the same units on the one map tried.
- A wrapped planet of a million cells, with 100 named lakes, 52 seasons or a table of 4,002 rows, and a million cells of eddies. The slowest, with 52 seasons, took 31 s.

### Bug 3: winds that neither meet nor slow down leave stripes of heavy rain
Both inputs have the default physics, every cell at 0 m, every row at latitude 20, and one season of 365 days. Nothing climbs or cools, so mending bug 1's climbs won't mend this. README.md says that water "falls sooner where prevailing winds meet or slow down", and gives no other reason that could apply.

**Input A: an oval eddy.** 301 by 301 cells of 10 km, all one sea. With `x = (column - 150) / 100` and `y = (150 - row) / 100` as floats, each cell's wind is `Wind { east: 6.0 * x - 10.0 * y, north: 10.0 * x - 6.0 * y }`. As much air leaves any patch of it as enters.

**The right answer** is even rain of about 2,107 mm, away from the edges. The same eddy turned by 45° is `Wind { east: -16.0 * y, north: 4.0 * x }`, and there no cell within 1,000 km of the middle gets more than that.

**What it did.** Columns 178 to 182 of row 100 get 2,106, 2,106, **6,475**, 2,106 and 2,106 mm, and the wettest cell within those 1,000 km gets 10,845.
- The wet cells make two straight lines, a cell wide, that cross in the middle. They lie where the wind blows due north or south, and due east or west.
- Finer cells don't help. That place gets 6,323 mm with cells of 50 km, and 6,476 with cells of 2 km.
- The lines cross land too. Make the cells from 100 to 200 both ways `:land(0)`, and those five get 522, 508, **1,540**, 503 and 511 mm. A table with forest from 800 mm would draw a line of it across a level plain.
- Belts that do meet get such a line as well, on top of their rain belt. Take one column of sea, 6,001 cells of 1 km, with `north` as `(row - 3000) / 200`, kept from −5 to 5. Rows 2999 to 3001 get 5,704, **9,333** and 5,704 mm.

**Input B: a band of faster wind.** 60 by 60 cells of 200 km. A cell is sea if `column < row`, and otherwise land. The wind is `Wind { east: 7.0, north: 7.0 }` where `(column + row - 59).abs() <= 7`, and `Wind { east: 2.0, north: 2.0 }` elsewhere. So all the winds are parallel, and each keeps its speed.

**The right answer** is about what each cell gets when its own wind blows everywhere. When the coast and the band face east, there's no stripe: the rain just steps from 989 mm outside the band to 1,375 inside.

| Cell | Rain | With its own wind everywhere |
|-|-|-|
| (27, 22), outside | 638 mm | 927 mm |
| (28, 23), just outside | **4,240 mm** | 927 mm |
| (29, 24), just inside | 630 mm | 1,446 mm |

With cells of 100 km, where the winds are smoothed, (27, 22) gets 2,789 mm in place of 1,332. Unlike A, this fades with finer cells.

### More of bug 1: a warmer latitude doesn't offset a slanting wind's climb
The default physics, 300 by 300 cells of 10 km, `latitudes_between(67.0, 40.0, 300)`, and 365 days of `Wind { east: 6.0, north: -6.0 }`. A cell is sea if `column < 150`, and otherwise land at `(column - 150) * 8` meters. The air warms as it goes, from 7.27 °C at (160, 160) to 7.36 °C at (170, 170). README.md says that "a warmer latitude offsets a climb", so (170, 170) should get about the 364 mm that it does on level land. It gets 587.

### For the owner to decide
README.md's times leave out two costs. Both were measured on the planet of 1,440 by 720 cells.
- **Each season takes about 80 MB and 0.6 s.** Twelve took 1 GB, and 52 took 4.2 GB, so a season for each day would need some 30 GB.
- **A long table is slow.** With 4,002 rows, one for each degree and 100 mm, `biomes` took 11 s. README.md says "30 ms or so", and doesn't say for how many rows.
