#!/bin/sh
exec sh tests/run_optimized.sh tests/fewest.stet
