#!/bin/sh
# Names the packages in every way that the go command takes. If the program writes a file, the go
# command itself has to build it, since the program's own type check believes what it was told.
. "$(dirname "$0")/helpers.sh"
given 'type Nota struct { Old int }' 'type Nota struct { New int }'
mkdir links
ln -s ../v3 ../v4 ../conv links

# Takes the exit code that's expected, and the three names.
check() {
  expect_exit "$1" --from "$2" --to "$3" --out "$4" Nota
  if [ "$1" = 0 ]; then
    grep -q 'dropped  *Nota.Old' out
    grep -q 'unfilled  *Nota.New' out
    go build ./...
    rm "$4"
  fi
  [ ! -e "$4" ]
}

for form in ./@ ./@/ ./@/... ./conv/../@ "$PWD/@" notas/@ notas/@/... ./links/@; do
  check 0 "${form%@*}v3${form#*@}" "${form%@*}v4${form#*@}" conv/gen.go
done

for folder in conv ./conv v3/../conv "$PWD/conv" links/conv v3 v4; do
  check 0 ./v3 ./v4 "$folder/gen.go"
done

# Go can't import a file.
for start in '' ./ "$PWD/"; do
  check 2 "${start}v3/nota.go" ./v4 conv/gen.go
  check 2 ./v3 "${start}v4/nota.go" conv/gen.go
  check 2 "${start}v3/nota.go" "${start}v4/nota.go" conv/gen.go
done

# Go takes one folder by two names for two packages, so the file would import its own.
check 2 ./v3 ./v4 links/v3/gen.go
check 2 ./v3 ./v4 links/v4/gen.go
check 2 ./v3 ./links/v4 v4/gen.go
