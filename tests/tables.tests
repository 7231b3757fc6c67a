// The rows of biomes that the tests share. A biome is its first letter, and the ocean is a wave.

import rainshadow { Rule }

pub const ocean = Rule<Char> { biome: '~', on: :water }
pub const tundra = Rule<Char> { biome: 'T', celsius: :below(0) }
pub const desert = Rule<Char> { biome: 'D', rain_mm: :below(250) }

pub const rainforest = Rule<Char> {
  biome: 'R',
  rain_mm: :at_least(800),
  driest_month_mm: :at_least(60),
}

// These fit any land.
pub const forest = Rule<Char> { biome: 'F' }
pub const savanna = Rule<Char> { biome: 'S' }
