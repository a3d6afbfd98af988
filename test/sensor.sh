#!/bin/sh
# Holds the sensor's benchmark to its limits on the wire: 20 refusals, and 10% over the 2,333 ms
# that it took before first fit. The processor's time is too noisy to check here.
set -eu

out=$(mktemp -d)
trap 'rm -rf "$out"' EXIT
stet build bench/sensor.stet -o "$out/sensor"
"$out/sensor" | tee "$out/table"
awk '$1 == "standard" && $3 <= 20 && $6 <= 2566 { ok = 1 } END { exit !ok }' "$out/table"
