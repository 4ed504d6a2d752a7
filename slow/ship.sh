#!/bin/sh
# Adds this package to new projects as README.md says, releases them, and runs what was released.
#
# A user's project checks the package's guards again, and may reject one that passes here, even
# under `stet release`. So no test or proof inside the package can stand in for this.
set -eu

package=$(cd "$(dirname "$0")/.." && pwd)
work=$(mktemp -d)
trap 'rm -rf "$work"' EXIT
failures=0

# Runs a command, which has to succeed and print no error.
passes() {
  if "$@" >"$work/log" 2>&1 </dev/null && ! grep -q 'error:' "$work/log"; then return; fi
  cat "$work/log"
  return 1
}

report_failure() {
  echo "FAILED: $1"
  failures=$((failures + 1))
}

# `ships NAME OUTPUT PROGRAM` releases the program in a new project, and checks what it prints.
ships() {
  cd "$work"
  rm -rf user
  passes stet new user tool empty
  cd user
  passes stet add "$package" stats/ars || report_failure "$1: adding the package"
  printf '%s\n' "$3" >src/main.stet
  if ! passes stet release; then
    report_failure "$1: the release"
    return
  fi

  printed=$(out/main) || printed="$printed (exit code $?)"
  if [ "$printed" = "$2" ]; then echo "released: $1"; else report_failure "$1: got $printed"; fi
}

# Prints README.md's nth example.
example() {
  awk -v n="$1" '/^```/ { inside = /stet/ && ++seen == n; next } inside' "$package/README.md"
}

bell='fn bell(x: F64) -> F64 { -x * x / 2.0 }'

ships "one draw" "1.2402 after 4 evaluations" "import stats/ars { Bounds, Envelope }

$bell"'

fn main() {
  var envelope = Envelope.new(bell, Bounds {}), numbers = Deque.of([0.5, 0.5, 0.2])
  draw = envelope.draw_one(bell, () => numbers.pop_front() else panic("proposed"))
  Console.print("{draw.to_fixed(4)} after {envelope.figures.evaluations} evaluations")
}'

ships "kept draws" "failed at 1.2402
0.7147
1.6560
1.2402
3 proposals, 3 accepted, 0 rejected, 2 squeezed
5 evaluations" "import stats/ars { Bounds, Envelope }

$bell"'

data TimedOut { x: F64 }

fn flaky(x: F64, is_working: Bool) -> F64 {
  if not is_working { fail TimedOut { x } }
  bell(x)
}

fn main() {
  var envelope = Envelope.new(bell, Bounds {})
  var numbers = Deque.of([0.5, 0.75, 0.1, 0.5, 0.25, 0.01, 0.5, 0.5, 0.2])
  _ = envelope.draw(3, x => flaky(x, false), () => numbers.pop_front() else panic("proposed"))
    catch TimedOut(failure) { Console.print("failed at {failure.x.to_fixed(4)}") }

  for is_working in [false, false, true] {
    Console.print(envelope.draw_one(x => flaky(x, is_working), () => panic("proposed")).to_fixed(4))
  }

  figures = envelope.figures
  Console.print(
    "{figures.proposals} proposals, {figures.accepted} accepted, {figures.rejected} rejected, "
      + "{figures.squeezed} squeezed\n{figures.evaluations} evaluations"
  )
}'

ships "all the calls together" "points at -1 0 2
from -0.5000 to 0.2500
has a rate: false
6 draws" "import random
import stats/ars { Bounds, Envelope }

$bell"'

fn main() {
  var rng = random.new(7), envelope = Envelope.new(bell, Bounds {})
  Console.print("points at {envelope.points().map(point => "{point.x}").join(" ")}")
  Console.print("from {envelope.lower(0.5).to_fixed(4)} to {envelope.upper(0.5).to_fixed(4)}")
  Console.print("has a rate: {envelope.figures.acceptance_rate() is not none}")

  var draws = ars.sample(3, bell, Bounds {}, () => rng.float()).draws
  draws += envelope.draw(2, bell, () => rng.float())
  draws.push(envelope.draw_one(bell, () => rng.float()))
  Console.print("{draws.size} draws")
}'

ships "README.md's first example" \
  "[0.9118882904774073, 1.250680264764168, 2.6327549887221435, 1.4273472845956394, 3.103161972862964]
1000 more, for 33 evaluations in all" "$(example 1)"

# The calls are generic, so a release checks each again for the functions that it's given. Here are
# the kinds that a user can give. They all return the same numbers.
steady='fn log_density(x: F64) -> F64 { -x * x / 2.0 }
fn uniform(edit rng: random.Rng) -> F64 { rng.float() }'

failing_density='data TimedOut {}
fn log_density(x: F64) -> F64 { if x > 99.0 { fail TimedOut {} } else { -x * x / 2.0 } }
fn uniform(edit rng: random.Rng) -> F64 { rng.float() }'

failing_ports='data TimedOut {}
data RanOut {}

fn log_density(x: F64) -> F64 {
  if Clock.now() < Moment.epoch() { fail TimedOut {} }
  -x * x / 2.0
}

fn uniform(edit rng: random.Rng) -> F64 {
  if Clock.now() < Moment.epoch() { fail RanOut {} }
  rng.float()
}'

# `ships_call NAME OUTPUT BODY` releases a main with each of those kinds.
ships_call() {
  bodies="${bodies-} $3"
  for kind in steady failing_density failing_ports; do
    eval "functions=\$$kind"
    ships "$1, $kind" "$2" "import random
import stats/ars { Bounds }

$functions

fn main() {
  var rng = random.new(7)$3
}"
  done
}

ships_call sample "[-0.654, -0.899] 7" '
  options = ars.Options { scale: 2.0 }
  found = ars.sample(2, x => log_density(x), Bounds {}, () => uniform(edit rng), options)
  Console.print("{found.draws.map(x => x.round_to(4))} {found.envelope.figures.evaluations}")'

ships_call draw "[-1.2206, -1.1164] 6" '
  var envelope = ars.Envelope.new(x => log_density(x), Bounds {})
  draws = envelope.draw(2, x => log_density(x), () => uniform(edit rng))
  Console.print("{draws.map(x => x.round_to(4))} {envelope.figures.evaluations}")'

ships_call draw_one "-1.2206 6" '
  var envelope = ars.Envelope.new(x => log_density(x), Bounds {})
  draw = envelope.draw_one(x => log_density(x), () => uniform(edit rng))
  Console.print("{draw.round_to(4)} {envelope.figures.evaluations}")'

ships_call "no draws" "true 3 true" '
  envelope = ars.Envelope.new(x => log_density(x), Bounds {})
  x = uniform(edit rng)
  is_apart = envelope.lower(x) < envelope.upper(x)
  Console.print("{is_apart} {envelope.points().size} {envelope.figures.acceptance_rate() is none}")'

ships_call chain "[-1.2206, -1.1164, 1.8304] 2 5 11" '
  var chain = ars.Chain.new()
  chain.move(x => log_density(x), Bounds {})
  var draws = chain.draw(2, x => log_density(x), () => uniform(edit rng))
  chain.move(x => log_density(x - 0.5), Bounds { low: 0.0 })
  draws.push(chain.draw_one(x => log_density(x - 0.5), () => uniform(edit rng)))
  own = chain.envelope?.figures.evaluations else 0
  Console.print("{draws.map(x => x.round_to(4))} {chain.moves} {own} {chain.totals().evaluations}")'

ships_call reset "-1.1164 1 0
-1.1164 0 1" '
  var warmed = ars.Envelope.new(x => log_density(x), Bounds {}), again = copy rng
  _ = warmed.draw_one(x => log_density(x), () => uniform(edit rng))
  warmed.reset_figures()
  later = warmed.draw_one(x => log_density(x), () => uniform(edit rng))
  Console.print("{later.round_to(4)} {warmed.figures.accepted} {warmed.figures.start_evaluations}")

  var settled = ars.Chain.new()
  settled.move(x => log_density(x), Bounds {})
  _ = settled.draw(1, x => log_density(x), () => uniform(edit again))
  settled.reset_figures()
  next = settled.draw_one(x => log_density(x), () => uniform(edit again))
  Console.print("{next.round_to(4)} {settled.moves} {settled.totals().accepted}")'

ships "README.md's warm-up" "2000 settled draws took 9642 evaluations" "$(example 4)"

ships "README.md's Gibbs sampler" "x y averages 0.88
10000 draws of x took 50095 evaluations" "$(example 3)"

ships "README.md's retrying example" 1000 "import random
import stats/ars { Bounds }

$failing_density

fn draw_all(edit rng: random.Rng) -> List<F64> {
$(example 2 | sed 's/^/  /')
}"'

fn main() {
  var rng = random.new(7)
  Console.print("{draw_all(edit rng).size}")
}'

# A call that's added to README.md's table needs a program here too.
for call in $(sed -n '/^## Calls/,/^$/p' "$package/README.md" | grep -oE '[a-z_]+\('); do
  case $bodies in
    *".$call"*) ;;
    *) report_failure "no program calls $call)" ;;
  esac
done

echo "$failures failures"
[ "$failures" -eq 0 ]
