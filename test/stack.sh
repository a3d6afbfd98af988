#!/bin/sh
# Checks README.md's limit on the stack. The compiler adds up the frames along the deepest chain of
# calls, so this covers every path, and not just those that a run would take.
set -eu

limit=$(sed -n 's/.*needs up to \([0-9,]*\) bytes of stack.*/\1/p' README.md | tr -d ,)
out=$(mktemp -d)
trap 'rm -rf "$out"' EXIT
stet build hosts/c.stet --lib c --name heap --target x86_64-linux-gnu -o "$out"
needed=$(sed -n 's/^#define heap_stet_own_stack //p' "$out/heap.h")
echo "the deepest call needs $needed bytes of stack, and README.md allows $limit"
[ "$needed" -le "$limit" ]

# That figure would leave out a recursion.
grep -q '^#define heap_stet_tests_stack 0$' "$out/heap_rt.h"
