#!/usr/bin/env bash
# Takes README.md's advice on claims, in a program that's made from its first example.

set -eu
cd "$(dirname "$0")/.."
. test/support/projects.sh

# Prints the example, with a line added after its snap.
example_with() {
  awk -v added="$1" '
    /^```/ { if (is_inside) exit; is_inside = 1; next }
    is_inside && /var selection/ { print "  " added "\n" }
    is_inside
  ' README.md
}

echo "A function that reads the node at a cursor has both claims proved."
call='if start_at(tree, 4, preference) is some(start) { Console.print("{start}") }'
expect_released "$(example_with "$call")

fn start_at(tree: Tree<Text>, offset: Int, preference: Preference) -> Int? {
  claim never panics
  claim terminates

  tree.span(try tree.node_at(offset, preference)).start
}" 'plus [1]' 0..4 3 5..7 0..8 5..7 6..6

echo "One that reads any id may panic, and the package isn't blamed for that."
call='Console.print("{start_of(tree, tree.root())}")'
new_project "$(example_with "$call")

fn start_of(tree: Tree<Text>, node: spantree.NodeId) -> Int {
  claim never panics

  tree.span(node).start
}"
line=$(grep -n 'claim never panics' "$work/caller/src/main.stet" | cut -d: -f1)
if in_project prove; then give_up "a false claim was proved"; fi
grep -q "but the claim at src/main.stet:$line is false\.$" "$work/log" ||
  give_up "the claim wasn't refused as false"
if grep -q 'not proved' "$work/log"; then give_up "another claim wasn't proved"; fi
