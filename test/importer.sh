#!/bin/sh
# A program that adds this package shouldn't have to prove any of it again. A `proved require` on a
# `pub` function, even in strips/, would make every such program do that.
set -eu

. test/support/new_importer.sh

copy_source() { sed 's|^import bitgrid|import local/bitgrid|' "$package/test/$1" > "src/$2"; }

mkdir src/support
for module in checks shapes; do copy_source "support/$module.stet" "support/$module.stet"; done

for source in large large_regions; do
  copy_source "$source.stet" main.stet
  stet prove -v > ../report 2>&1 || { cat ../report; exit 1; }
  if grep '^deps/.*: proved' ../report; then
    echo "The program had to prove those claims of the package."
    exit 1
  fi
done

# Nor may it take a claim to show that a loop ends, or `stet add` spends minutes on proofs.
{ echo "must terminate"; cat src/main.stet; } > ../main.stet
mv ../main.stet src/main.stet
stet check -v > ../report 2>&1 || { cat ../report; exit 1; }
if grep -e 'to show that this ends' -e 'may-not-terminate' ../report; then
  echo "The program can't see that those loops end."
  exit 1
fi
