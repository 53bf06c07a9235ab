#!/bin/sh
exec sh tests/run_optimized.sh tests/long_sides.stet tests/ragged_sides.stet
