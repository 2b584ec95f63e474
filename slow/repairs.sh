#!/bin/sh
# All of test/repairs.sh, whose last repair searches until its budget runs out. It takes about a
# minute. Run it as slow/largest.sh says.
exec "$(dirname "$0")/../test/repairs.sh" short
