#!/bin/sh
# All of test/repairs.py, whose last repair searches until its budget runs out. It takes about a
# minute. README.md says how to run it.
exec "$(dirname "$0")/../test/repairs.py" short
