#!/bin/sh
# Releases the heap as a C library, and runs it on a bus that C provides, as a real chip's would be.
set -eu

out=$(mktemp -d)
trap 'rm -rf "$out"' EXIT
stet release hosts/c.stet --lib c --name heap -o "$out"
cc -I"$out" test/firmware.c "$out/heap_rt.c" "$out/libheap.a" -o "$out/firmware"
"$out/firmware"
