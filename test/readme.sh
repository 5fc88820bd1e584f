#!/bin/sh
# Each program in README.md has to print the text that's shown after it.
set -eu

. test/support/new_importer.sh

awk -v folder="$scratch" '
  /^```stet/ { file = folder "/" ++count ".stet"; next }
  /^```text/ { file = folder "/" count ".text"; next }
  /^```/ { file = "" }
  file { print > file }
' "$package/README.md"

for example in "$scratch"/*.stet; do
  cp "$example" src/main.stet
  stet run > ../printed
  diff "${example%.stet}.text" ../printed
done
