#!/bin/bash
# Two of README's functions are copied into tests. This checks that each copy is still what README
# shows, so that those tests are about the code that users get.
set -euo pipefail

# function_in NAME FILE prints a function's text.
function_in() {
  sed -n "/^fn $1[(<]/,/^}/p" "$2" | grep '' || { echo "$2 has no fn $1" >&2; exit 1; }
}

# is_copied NAME FILE fails unless that file has README's function, word for word.
is_copied() {
  local shown tested
  shown=$(function_in "$1" README.md)
  tested=$(function_in "$1" "$2")
  diff -u --label README.md --label "$2" <(echo "$shown") <(echo "$tested")
}

is_copied send tests/readme_send.tests
is_copied is_same_in_order tests/readme_equality.tests
