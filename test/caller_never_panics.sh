#!/bin/sh
# A program that's declared never to panic has to pass its proofs, whatever rows and conditions it's
# handed. It needs a project of its own, or `must not panic` would cover all of this package too.
set -eu

package=$PWD
project=$(mktemp -d)
trap 'rm -rf "$project"' EXIT
cd "$project"
cp "$package/package.stet" .
stet add "$package" local/rainshadow

mkdir src
cat > src/main.stet <<'END'
must not panic

import local/rainshadow { Conditions, Rule }

pub fn fitting(rules: [Rule<Int>], conditions: Conditions) -> List<Bool> {
  rules.map(rule => rule.fits(conditions))
}

pub fn fitting_month(rules: [Rule<Int>], conditions: Conditions, mm: Int?) -> List<Bool> {
  rules.map(rule => rule.fits(conditions, mm))
}

fn main() -> u8 {
  meadow = Conditions { on: :land, celsius: 20, rain_mm: 900 }
  wet = Rule { biome: 0, rain_mm: :at_least(800) }
  rules = [wet, Rule { ..wet, driest_month_mm: :at_least(60) }]
  if fitting(rules, meadow) != [true, false] { return 1 }
  if fitting_month(rules, meadow, 60) != [true, true] { return 1 }
  0
}
END

stet prove
stet run src/main.stet
