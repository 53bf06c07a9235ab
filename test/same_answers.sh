#!/bin/sh
exec sh tests/run_optimized.sh tests/same_answers.stet
