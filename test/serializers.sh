#!/bin/sh
# Runs all 20 million buffers of the benchmark through an optimized build. The expected lines are what
# the package printed when it planned every site from scratch after each report.
set -eu

folder=$(mktemp -d)
trap 'rm -rf "$folder"' EXIT

stet build bench/serializers.stet -o "$folder/serializers"

check() {
  expected=$1
  shift
  actual=$("$folder/serializers" "$@")
  if [ "$actual" != "$expected" ]; then
    echo "expected: $expected"
    echo "actual:   $actual"
    exit 1
  fi
}

check "advice 9156777515632780814, saved 37284132227100, expected 604328502.7892442"

# The largest growth limit gives the answers from before there was one.
check "advice -5814539057622185721, saved 37284018392497, expected 604328653.3720219" \
  9223372036854775807

# Allocations have a price, and then the serializers keep their buffers too, with and without one.
check "advice 1413752568968188416, saved 44823199512728, expected 753119303.776165" 64 500
check "advice -1834327386710405856, saved 45676482988752, expected 753119303.776165
kept 17013711" 64 500 keep
check "advice -6783254562718923198, saved 32404389612388, expected 604328502.7892442
kept 18345517" 64 0 keep

# They trim their buffers as well.
check "advice 5166881325419388384, saved 45798038614696, expected 753119303.776165
kept 19412661" 64 500 trim
check "advice -3335003258827260992, saved 37284131997980, expected 604328502.7892442
kept 19414701" 64 0 trim
