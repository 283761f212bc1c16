#!/bin/sh
# Checks that a program which forbids panics and endless loops can use the package. Such a program
# proves the package's guards again for itself, so it can be refused even though our proofs pass.
set -eu

package=$PWD
work=$(mktemp -d)
trap 'rm -rf "$work"' EXIT

cd "$work"
stet new app tool empty
cd app
stet add "$package" committee/outranking

cat > src/main.stet << 'END'
must not panic
must terminate

import committee/outranking { Boundary, Criterion, Scheme, Share }

fn main() {
  safety = Criterion { name: "safety", weight: 1 }
  approved = Boundary { category: "approved", profile: [70] }
  scheme = Scheme.new([safety], "rejected", [approved], Share.new(2, 3))
  Console.print(scheme.grade([80]).cautious.name)
}
END

stet prove --thorough
