#!/usr/bin/env bash
# Typing on a round mustn't fit a curve or plan a shutdown again. A page test can't see work that
# changes nothing on the screen, so this counts the calls of `fit`, which every forecast makes, and
# of `shutdowns_of`, in a copy of the page.
set -euo pipefail

copy=$(mktemp -d)
trap 'rm -rf "$copy"' EXIT
mkdir "$copy/site"
cp package.stet "$copy"
cp -R site/index.html site/style.css site/public site/src "$copy/site"
cd "$copy"

# The trace takes the place of the function's first blank line, which is below its claims.
add_trace() {
  sed "/^pub fn $1(/,/^\$/s/^\$/  trace(\"$1\")/" "$2" > traced
  mv traced "$2"
}

add_trace fit site/src/rules/curve.stet
add_trace shutdowns_of site/src/rules/shutdowns.stet

# Takes these steps in the example laboratory, and prints how many fits and plans were made.
count_work() {
  stet eval -v site/src/app.stet <<< "tab = open_tab(\"/\"); $1" > log 2>&1 \
    && grep -q '=> true$' log && fits=$(grep -c 'traced "fit"' log) \
    && plans=$(grep -c 'traced "shutdowns_of"' log) \
    || { echo "The steps failed, or no fit or plan was traced:"; cat log; exit 1; } >&2
  echo "$fits fits and $plans plans"
}

# The zeros keep the line ready, so that it's checked at every key.
digits='tab.type("Pressure drop at AHU-1 final", "00000000000000000300")'
flow='tab.type("Airflow at AHU-1 final", "20400")'

expect_no_refits() {
  before=$(count_work "$2; true")
  after=$(count_work "$2; $flow; $digits; tab.is_visible(\"At the limit\")")
  echo "$1: $before before typing, and $after after"
  [ "$after" = "$before" ]
}

expect_no_refits "A filter in service" 'tab.click("Round")'

# An earlier filter's curve is fitted once, when a line first needs it.
change='for it in ["AHU-1 final", "Log a change", "Save", "Round", "Old filter"] { tab.click(it) }'
expect_no_refits "The old filter of a change" "$change; $flow; tab.type(\"Pressure drop at AHU-1 final\", \"1\")"
