#!/bin/sh
# The dense histories of test/histories.py, at the quota of 2,000 papers. It takes a few minutes.
# README.md says how to run it.
exec "$(dirname "$0")/../test/histories.py" 2000
