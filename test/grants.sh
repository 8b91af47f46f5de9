#!/bin/sh
# Only a program that catches panics needs `may use tasks` and a state that can be copied, and it
# needs nothing more. Grants don't apply inside the package, so this adds it to a user's project.
set -eu

work=$(mktemp -d)
trap 'rm -rf "$work"' EXIT

# The package is copied first, since the other scripts write to its tmp/ meanwhile.
mkdir -p "$work/faultsim/core" "$work/user/src"
cp faultsim.stet package.stet "$work/faultsim"
cp core/*.stet "$work/faultsim/core"
cp package.stet "$work/user"
cd "$work/user"

# Writes a program that calls `run$1`, `replay$1` and `shrink$1`. Its volatile state is declared as
# a `$2`, and its handler runs the statement $3.
write() {
  cat > src/main.stet <<STET
import local/faultsim { Context, Setup }

$2 Memory { slots: List<Int> = [] }

type State = faultsim.State<Int, Memory>
type Reaction = faultsim.Reaction<Int, Memory, Int, Int>

fn recover(_context: Context, take durable: Int) -> Reaction {
  var next = Reaction { state: State { durable, volatile: Memory {} } }
  next.send(0, 7)
  next
}

fn handle(_context: Context, take state: State, input: faultsim.Input<Int, Int>) -> Reaction {
  var next = Reaction { state }
  if input is :message(_, slot) { $3 }
  next
}

fn main() {
  for seed in 0..2 {
    setup = Setup<Int> { nodes: [0], time_limit: 1s }
    trace = faultsim.run$1(setup, () => u64(seed), handle, recover, _ => none).trace
    Console.print("{faultsim.replay$1(trace, handle, recover, _ => none).trace.outcome}")

    failed = faultsim.run$1(setup, () => u64(seed), handle, recover, _ => "wrong").trace
    shrunk = faultsim.shrink$1(failed, handle, recover, (_, edit _) => "wrong", 0, 10)
    if shrunk.tries == 0 or shrunk.report.passed() { panic("it wasn't shrunk") }
  }
}
STET
}

# Expects the program to print the outcome $1 for each of its two seeds.
expect_outcome() {
  printed=$(stet run src/main.stet)
  [ "$printed" = "$(printf '%s\n' "$1" "$1")" ] || { echo "expected $1, not $printed"; exit 1; }
}

echo 'fn main() {}' > src/main.stet
stet add ../faultsim local/faultsim

write '' 'unique type' 'next.state.volatile.slots.push(slot)'
expect_outcome 'passed: nothing was left to happen'

write _catching type 'next.state.volatile.slots[slot] = 1'
stet check 2>&1 | grep -q 'error: package-not-granted:' || { echo "it needed no grant"; exit 1; }
echo '  may use tasks' >> package.stet
expect_outcome 'failed: node 0 panicked'
