#!/usr/bin/env bash
# Draws programs whose functions only do what README.md says never panics and always ends. Each has
# to be proved and released, and give the right answers, at both ends of Int too.
#
# Usage: slow/drawn_callers.sh [SEED]

set -eu
cd "$(dirname "$0")/.."
. test/support/programs.sh

seed=${1:-$RANDOM}
echo "The seed is $seed."
RANDOM=$seed

max_int=9223372036854775807
origins=(0 $((-max_int - 1)) $((max_int - 8)))
choices=("${questions[@]}" "${readings[@]}")

for values in "${kinds_of_values[@]}"; do
  origin=${origins[RANDOM % ${#origins[@]}]}
  if ((RANDOM % 2)); then claims_bringing=true; else claims_bringing=false; fi

  # What a program leaves out matters as much as what it calls, so some make one call and some all.
  drawn=() sure=$((RANDOM % ${#choices[@]})) one_in=$((1 << RANDOM % 5))
  for at in "${!choices[@]}"; do
    if ((at == sure || RANDOM % one_in == 0)); then drawn+=("${choices[at]}"); fi
  done

  try_program "$values" "${ways[RANDOM % ${#ways[@]}]}" "${drawn[@]}"

  # `stet add` leaves out proofs/found, and a proof that only just passes here may not in the next
  # program.
  if ls "$work/caller/proofs/found" >"$work/log" 2>&1; then
    give_up "those proofs took a long search, so give them steps"
  fi
done
