#!/bin/sh
# Runs the built program with outputs that would be of no use, and with some that only look so.
set -eu
mkdir work && cd work  # Go ignores a go.mod at the top of the temporary folder.
mkdir v3 v4 conv
printf 'module notas\ngo 1.21\n' > go.mod
echo 'package v3; type Nota struct { N int }' > v3/nota.go
echo 'package v4; type Nota struct { N int8 }' > v4/nota.go
echo 'package conv' > conv/conv.go

# Takes the exit code that's expected, the output, and any text that the message has to have.
check() {
  code=0
  timeout 60 "$PROGRAM" --from ./v3 --to ./v4 --out "$2" Nota > out 2> err || code=$?
  [ "$code" = "$1" ] && { [ $# = 2 ] || grep -qF -- "$3" err; } ||
    { echo "$*: exit code $code"; cat out err; exit 1; }
}

check 2 conv/v3_to_js.go v3_to_js.go
[ ! -e conv/v3_to_js.go ]
