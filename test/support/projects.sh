# Tries a program as its author would: in a new project that adds this package, from an empty cache.
# Such a project proves the package's claims again for itself, so the package's own proof can't
# stand in for this. Source it from the package's folder.

package=$PWD
work=$(mktemp -d)
trap 'rm -rf "$work"' EXIT

# Runs stet in the project, behind any scripts that are timing the package.
in_project() {
  (cd "$work/caller" && STET_CACHE="$work/cache" nice stet "$@") >"$work/log" 2>&1
}

give_up() {
  cat "$work/caller/src/main.stet" "$work/log" >&2
  echo "FAILED: $1" >&2
  exit 1
}

# Takes the program's text.
new_project() {
  rm -rf "$work/caller" "$work/cache"
  mkdir "$work/caller"
  in_project new . tool empty || give_up "the project wasn't created"
  in_project add "$package" local/spantree || give_up "the package wasn't added"
  printf '%s\n' "$1" >"$work/caller/src/main.stet"
  rm -rf "$work/cache"
}

# Takes the program's text, and then each line that it should print.
expect_released() {
  new_project "$1"
  shift
  in_project prove || give_up "the program wasn't proved"
  in_project release || give_up "the program wasn't released"
  "$work/caller/out/main" >"$work/printed" 2>"$work/log" || give_up "the program failed"
  printf '%s\n' "$@" | diff - "$work/printed" >"$work/log" || give_up "its answers are wrong"
}
