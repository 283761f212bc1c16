#!/bin/sh
# Checks that a program which forbids panics and endless loops can use all of the package. Such a
# program proves the package's guards again for itself, and can be refused when our proofs pass.
set -eu

package=$PWD
work=$(mktemp -d)
trap 'rm -rf "$work"' EXIT

cd "$work"
stet new app tool empty
cd app
stet add "$package" committee/outranking

cat > src/main.stet << 'END'
must not panic
must terminate

import committee/outranking { Amount, Boundary, Criterion, Scheme, Share, VetoGap }

// Calls every function and prints every refusal, with numbers that could be anything.
fn use_everything(numbers: [Int]) {
  [part, whole, percent, ..] = numbers else return
  amounts = numbers.map(number => Amount.units(number))
  criteria = amounts.map(weight => Criterion {
    name: "{weight}",
    weight,
    preference_gap: amounts.last(),
  })
  veto_gaps = amounts.map(gap => VetoGap { criterion: "{gap}", gap })
  approved = Boundary { category: "approved", profile: amounts, veto_gaps }
  scheme = Scheme.new(criteria, "rejected", [approved], Share.new(part, whole))
  grade = scheme.grade(amounts.reversed())

  // Only another package would notice if schemes couldn't be compared, or used as keys.
  other = Scheme.new(criteria, "all", [], scheme.level)
  Console.print("{scheme == other} {Set.of([scheme, other]).size}")

  level = Share.percent(percent)
  Console.print("{level} {level.to_float()} {level.reaches(scheme.level)} {level == scheme.level}")
  for band in grade.bands { Console.print("{band.has(level)}") }
  for comparison in grade.comparisons {
    Console.print("{comparison.outcome(level).name} {comparison.item.passes(level)}")
  }
}

fn main() {
  use_everything(Env.args().filter_map(arg => arg.to_int())) catch refusal {
    Console.print("{refusal}")
  }
}
END

stet prove --thorough

# A function that's added to the package has to be added to that program too.
stet doc committee/outranking --quiet > ../signatures.txt
functions=$(sed -n 's/^| pub fn \([A-Za-z0-9_.]*\).*/\1/p' ../signatures.txt)
[ -n "$functions" ] || { echo "stet doc listed no functions"; exit 1; }
for function in $functions; do
  grep -qF ".${function#*.}(" src/main.stet || { echo "nothing here calls $function"; exit 1; }
done
