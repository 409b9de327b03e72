#!/usr/bin/env bash
# Typing on a round mustn't fit a curve again. A page test can't see work that changes nothing on
# the screen, so this counts the calls of `fit`, which every forecast makes, in a copy of the page.
set -euo pipefail

copy=$(mktemp -d)
trap 'rm -rf "$copy"' EXIT
mkdir "$copy/site"
cp package.stet "$copy"
cp -R site/index.html site/style.css site/public site/src "$copy/site"
cd "$copy"

# The trace takes the place of the blank line below the function's claims.
sed '/^pub fn fit(/,/^$/s/^$/  trace("fit")/' site/src/rules/curve.stet > traced
mv traced site/src/rules/curve.stet

# Takes these steps in the example laboratory, and prints how many curves were fitted.
count_fits() {
  stet eval -v site/src/app.stet <<< "tab = open_tab(\"/\"); $1" > log 2>&1 \
    && grep -q '=> true$' log && grep -c 'traced "fit"' log \
    || { echo "The steps failed, or no fit was traced:"; cat log; exit 1; } >&2
}

# The zeros keep the line ready, so that it's checked at every key.
digits='tab.type("Pressure drop at AHU-1 final", "00000000000000000300")'
flow='tab.type("Airflow at AHU-1 final", "20400")'

expect_no_refits() {
  before=$(count_fits "$2; true")
  after=$(count_fits "$2; $flow; $digits; tab.is_visible(\"At the limit\")")
  echo "$1: $before fits before typing, and $after after"
  [ "$after" -eq "$before" ]
}

expect_no_refits "A filter in service" 'tab.click("Round")'

# An earlier filter's curve is fitted once, when a line first needs it.
change='for it in ["AHU-1 final", "Log a change", "Save", "Round", "Old filter"] { tab.click(it) }'
expect_no_refits "The old filter of a change" "$change; $flow; tab.type(\"Pressure drop at AHU-1 final\", \"1\")"
