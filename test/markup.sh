#!/bin/sh
# A click handler on plain text is no control, so no page test can find it. Stet's check does, but
# only warns. This makes a failure of every such warning.
set -eu
report=$(stet check 2>&1) || { echo "$report"; exit 1; }
if echo "$report" | grep 'warning: a11y'; then exit 1; fi
