// Which seas watered a cell, and how much each of them sent.

import ./rainfall { Rainfall, added }
import ./share { Units }
import ./transport { dry }

// The part of a place's rain that evaporated from one sea.
pub data Source<Sea: Owned> { sea: Sea, rain: Units }

// Returns what each sea sent to a cell, over all of these seasons.
pub fn origins(rainfalls: [Rainfall], cell: Size, sea_count: Size) -> List<Units> {
  claim result.sum() == rainfalls.sum(rainfall => rainfall.by_cell.get(cell) else 0)
  claim result.size == sea_count
  claim every sea, units in result { units == rainfalls.sum(rainfall => rainfall.sent(sea, cell)) }

  var by_sea = dry(sea_count)
  for rainfall in rainfalls { by_sea = added(by_sea, rainfall.origins(cell)) }

  by_sea
}

// Names the seas that sent some rain. Those that tie stay in the order of `names`.
pub fn largest_first<Sea: Owned + Copy>(names: [Sea], by_sea: [Units]) -> List<Source<Sea>> {
  claim result.sum(source => source.rain) == by_sea.sum()

  // A `proved require` for this would make every caller's project prove much of the package again.
  spec are_distinct = has_no_repeats(names)
  prove if are_distinct {
    every number, name in names { number_of(names, name) == number }
  }

  var sources = List<Source<Sea>>()
  for number, rain in by_sea {
    invariant sources.sum(source => source.rain) == by_sea[..number].sum()
    invariant not are_distinct or every source in sources {
      0 <= number_of(names, source.sea) < number
        and source.rain == by_sea[number_of(names, source.sea)]
    }

    invariant every done in 0..number {
      if by_sea[done] > 0 {
        any source in sources { identical(source.sea, names[done]) }
      }
    }

    invariant not are_distinct or every j in 0..sources.size {
      every i in 0..j {
        number_of(names, sources[i].sea) < number_of(names, sources[j].sea)
      }
    }

    if rain > 0 { sources.push(Source { sea: names[number], rain }) }
  }

  sources.sort_by(source => -source.rain)
  sources
}

// The position of a name, or -1.
pub spec fn number_of<Sea: Exact>(names: [Sea], name: Sea) -> Int {
  names.find_where(sea => identical(sea, name)) else -1
}

pub spec fn has_no_repeats<Sea: Exact>(names: [Sea]) -> Bool {
  every j in 0..names.size {
    every i in 0..j { not identical(names[i], names[j]) }
  }
}
