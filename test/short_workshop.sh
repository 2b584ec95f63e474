#!/bin/sh
# The same workshop with room for only 186 of its 300 papers, so the run has to search for which
# to leave out.
exec "$(dirname "$0")/workshop.py" 300 80 7
