#!/bin/sh
# Runs all 20 million buffers of the benchmark through an optimized build. The expected line is what
# the package printed when it planned every site from scratch after each report.
set -eu

folder=$(mktemp -d)
trap 'rm -rf "$folder"' EXIT

stet build bench/serializers.stet -o "$folder/serializers"
actual=$("$folder/serializers")
expected="advice -5814539057622185721, saved 37284018392497, expected 604328653.3720219"
if [ "$actual" != "$expected" ]; then
  echo "expected: $expected"
  echo "actual:   $actual"
  exit 1
fi
