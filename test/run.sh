#!/bin/sh
# Runs the built program, $PROGRAM, in an empty folder.
set -eu

echo bin | "$PROGRAM" > out
grep -qF 'A microphone sinks in. "Will you marry me?"' out
