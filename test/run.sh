#!/bin/sh
# Runs the built program, $PROGRAM, on a real disk. It starts in an empty folder.
set -eu

mkdir -p drive/site claims teams
echo 'own site' > claims/web.claims
test "$("$PROGRAM" plan drive claims teams)" = 'move      site/ to web'
