#!/bin/sh
# Checks each world's outcome and steps on this processor's real vector instructions, with AVX-512
# if it has that, and without.
set -eu
source=$(dirname "$0")/each_world.stet

stet build "$source" -o widest
./widest 3000

stet build "$source" --no-avx512 -o narrower
./narrower 3000
