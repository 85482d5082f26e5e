#!/bin/sh
# Releases programs that use the package, each from scratch and in a new project of its own.
#
# A program's release proves the package's claims again, without the searches that are saved in
# proofs/found. So it can fail though `stet prove` passes here. Run this after any change to the
# package's code or its proofs. It takes a few minutes.
set -eu

package=$(cd "$(dirname "$0")/.." && pwd)
work=$(mktemp -d)
trap 'rm -rf "$work"' EXIT

# Makes a project whose only code is what's on standard input, and releases it.
release() {
  echo "Releasing $1"
  stet new "$work/$1" tool empty > /dev/null
  cd "$work/$1"
  cat > src/main.stet
  stet add "$package" local/steering > /dev/null
  stet release --fresh
}

readme_example() {
  awk -v wanted="$1" '
    /^```/ { is_inside = /^```stet/ && ++count == wanted; next }
    is_inside
  ' "$package/README.md"
}

# An example shows what it prints in a comment, beside the print or on the line above it.
shown_output() {
  awk '
    { comment = $0; if (!sub(/^.*\/\/ /, "", comment)) comment = "" }
    /Console\.print/ && comment above != "" { print (comment != "" ? comment : above) }
    { above = /^ *\/\// ? comment : "" }
  '
}

# This one asks the most of the package. It takes every input from outside, reads all of the answer,
# and needs the package's claims for its own.
release demanding <<'END'
must only panic explicitly

import local/steering { BasisPoints, Holding, Plan, Tolerance, Units }

fn read_holding(text: Str) -> Holding? {
  numbers = text.split(',').filter_map(word => Units.of(try word.to_int()))
  [units, weight, kind, width, lock, reserve, ..] = numbers else return none
  tolerance: Tolerance = match kind {
    0 => :units(width)
    1 => :of_total(try BasisPoints.of(width))
    else => :of_target(try BasisPoints.of(width))
  }

  Holding { units, weight, tolerance, is_locked: lock > 0, reserve, capacity: numbers.get(6) }
}

fn checked_plan(holdings: [Holding], amount: Int, smallest: Units) -> Plan {
  claim never panics
  claim terminates
  claim if succeeds { result.adjustments.sum() == amount }
  claim if succeeds { result.needs_each_under(holdings, smallest) }

  steering.plan(holdings, amount, smallest)
}

fn main() -> u8 {
  args = Env.args()
  amount = args.get(0)?.to_int() else return 2
  smallest = Units.of(args.get(1)?.to_int() else return 2) else return 2
  holdings = args[2..].filter_map(arg => read_holding(arg.utf8_lossy()))
  plan = checked_plan(holdings, amount, smallest) catch problem {
    Console.print("{problem}")
    return 1
  }

  Console.print("{plan.outcomes.map(outcome => outcome.units)} {plan.units_left_out}")
  if plan.is_within_bands() and plan.is_within_limits() { 0 } else { 3 }
}
END
test "$(out/main 0 2 130,1,0,10,0,0 84,1,0,10,0,0 86,1,0,10,0,0)" = "[110, 95, 95] 0"

# This covers the claims that none of these programs needs.
stet prove deps --fresh

examples=$(grep -c '^```stet' "$package/README.md")
for number in $(seq "$examples"); do
  readme_example "$number" | release "example$number"
  readme_example "$number" | shown_output > "$work/shown"
  "$work/example$number/out/main" > "$work/printed"
  diff "$work/shown" "$work/printed"
done

echo "Every program was released, and printed what it should."
