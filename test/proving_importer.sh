#!/bin/sh
# A program whose own claims rely on the package's has to prove those again, without the searches
# that are saved in proofs/. A proof that only just passes here may fail there.
set -eu

package=$PWD
program=$(mktemp -d)
trap 'rm -rf "$program"' EXIT

cd "$program"
stet new user tool empty
cd user
stet add "$package" local/bitgrid
rm -f src/main.tests
cat > src/main.stet <<'END'
import local/bitgrid { Grid }

fn main() {
  claim never panics

  Console.print("{Grid.new(Env.args().size, 9).transposed().count()}")
}
END

stet prove --thorough
