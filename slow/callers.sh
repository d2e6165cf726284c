#!/usr/bin/env bash
# Releases a program for each question alone, and then for all of them together, with each way of
# bringing a tree and four kinds of values.

set -eu
cd "$(dirname "$0")/.."
. test/support/programs.sh

for alone in "${questions[@]}"; do try_program texts Tree.of "$alone"; done

for values in numbers texts cases records; do
  for way in "${ways[@]}"; do try_program "$values" "$way" "${questions[@]}"; done
done

# The package's own proof only gives its walk functions that read a field.
claims_bringing=true
for value_of in 'it => "{it.kind} {it.start}"' 'it => { Log.line("read"); it.kind }'; do
  echo "With $value_of:"
  for way in Tree.of Tree.fit; do try_program texts "$way" node_at; done
done
