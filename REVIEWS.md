# Reviews

## 2027-01-08, at 5f40f01
Two bugs were found.

**What was tried,** from callers that aren't committed:
- README.md's example through `stet add`, the demo and the benchmark.
- 5,000 small maps at the far ends of the ranges, with odd names for seas, checking the driest month, the edges of its band, the seas' sums and the budget. None panicked or was wrong.
- A million cells in seven patterns of wind, with 1 and 25 names of water. None took over 6 s.
- One landscape turned and redrawn more finely, and one year cut into more seasons or reordered.
- Small programs built against the package from before and after the driest month.

### Bug 1: a slanting wind rains as if it climbed, where it blows level or downhill
**Input.** The default physics, 300 by 300 cells of 10 km, every row at latitude 20, and one season of 365 days. A cell is sea if `column < row`. Any other is land at `max(0, 2000 - 100 * (column + row - 299).abs())` meters, which is a straight ridge that runs northeast from the coast. The wind everywhere is `Wind { east: 6.0, north: 6.0 }`, so it blows exactly along the ridge.

**The right answer.** After the coast, the air keeps its height and its warmth. So the ridge's flank should get somewhat less than level land would, by about the same part all the way along. That's what happens when the landscape faces east: with sea where `column < 150`, land at `max(0, 2000 - 141 * (row - 150).abs())` and `Wind { east: 8.5 }`, the cells (172, 143) and (257, 143) each get 0.65 of level land's rain. SPEC.md has air drop its water "when climbing or cooling", and deserts lie behind mountains.

**What it did.** These cells are all at a felt height of 1,000 m, on one line of the wind.

| Cell | Inland | Rain | If all the land is at 0 m | The same ridge in 2 km cells |
|-|-|-|-|-|
| (160, 129) | 220 km | 3,772 mm | 970 mm | 3,729 mm |
| (220, 69) | 1,070 km | 556 mm | 721 mm | 259 mm |
| (270, 19) | 1,770 km | 216 mm | 562 mm | 44 mm |

- So there's a rainforest and then a desert, with no mountain between them, and both go away if the map is turned by 45°. Finer cells make it worse, though README.md promises "much the same rain belts and shadows however finely it's drawn".
- With `Wind { east: 7.0, north: 5.0 }`, the cell (170, 139) is on the lee side, where the wind blows downhill. It gets 2,887 mm, and level land gets 916. README.md says that "air going downhill drops the same share as over level ground".
- A slight slant is enough. On the map that faces east, make the land `max(0, 2000 - 34 * (4 * (row - 150) + column - 150).abs())` and the wind `Wind { east: 8.0, north: 2.0 }`, which is along that ridge. The cell (180, 135) gets 1,775 mm, and level land gets 793.

### Bug 2: some programs that don't name the driest month no longer build
The ticket says that such a program "still compiles, and gets exactly today's answers". Each of these works at af18d97.
- `rules.any(rule => rule.fits(conditions))`, on a parameter `rules: [Rule<Int>]`, in a file that says `must only panic explicitly` or `must not panic`. `stet prove` passed. It now can't prove what `fits` requires, and says that a release rejects the program.
- `Rule { biome, on, celsius, rain_mm } = rule` now fails to compile, with `fields-left`. A `Rule` that's printed, or written as JSON, also gains `driest_month_mm`. These may be the price of the band, but neither README.md nor NOTES.md warns of them.

### For the owner to decide
These follow the rules as they're written, but could hurt a user.
- **Steady rain can look like a dry season.** The air is dry at the year's start, so a short first season sets the driest month. On the ticket's map, in a wind of 6 m/s for 360 days, column 10 gets 1,221 mm. Its driest month is 101 mm if that's one season, 95 if it's 12, and 24 if it's 360, and 77 with 52 seasons of a week. The usual table makes five cells forest with one season or 12, two with 52, and none with 360. Swapping the two seasons of the ticket's case 1 turns column 12 from forest to savanna. README.md doesn't mention the dry start. Should the year start with the air that it ends with?
- **The message for a missing climate hides the reason.** In the ticket's case 6 it says "no row for land at 26 °C with 1132 mm of rain", though the table has a row for 800 mm and up. This is the open question in NOTES.md.

The limits that the owner has already accepted are as README.md gives them. 973 names of water on a million cells took 29 s, and a wrapped row of 256 cells a meter wide rained 1% too much. Raising a low lake's rim by 500 m gave the plain beyond it 5% more rain. In looping winds, each further name took up to 115 ms, and not 30.
