#!/bin/sh
# A node must see only its own state and clock, so the compiler has to refuse a `handle` or a
# `recover` that reaches outside itself.
set -eu

mkdir -p tmp
program=tmp/impure_handlers.stet
trap 'rm -f "$program"' EXIT

# Checks a program whose `handle` runs the statement $1, and whose `recover` runs $2.
check() {
  cat > "$program" <<STET
import faultsim

type State = faultsim.State<Int, Int>
type Reaction = faultsim.Reaction<Int, Int, Int, Int>

fn main() {
  var outside = 0
  _ = faultsim.run(
    faultsim.Setup<Int> { nodes: [0], time_limit: 1s },
    () => 0,
    (_, state, _) => {
      $1
      Reaction { state }
    },
    (_, durable) => {
      $2
      Reaction { state: State { durable, volatile: 0 } }
    },
    _ => none,
  )
  outside += 1
  Console.print("{outside}")
}
STET
  stet check "$program" 2>&1
}

check '' '' || { echo "pure handlers were refused"; exit 1; }

# Expects the statement $1 to be refused in either function, with the error $2.
expect_refusal() {
  check "$1" '' | grep -q "error: $2:" || { echo "handle can run: $1"; exit 1; }
  check '' "$1" | grep -q "error: $2:" || { echo "recover can run: $1"; exit 1; }
}

expect_refusal '_ = Clock.now()' effect-not-allowed
expect_refusal '_ = Random.below(2)' effect-not-allowed
expect_refusal 'outside += 1' capture-edited
