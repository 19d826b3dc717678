# What the shell scripts share. A script that sources this is put in a new Go module, notas, with
# folders for the families v3 and v4, for what they share in comum, and for the output in conv.
set -eu
tests=$(cd "$(dirname "$0")" && pwd)
mkdir work && cd work  # Go ignores a go.mod at the top of the temporary folder.
mkdir v3 v4 comum conv
printf 'module notas\ngo 1.21\n' > go.mod
echo 'package conv' > conv/conv.go
root=NFe  # the struct that expect_run converts

# Takes the declarations of the two families.
given() {
  printf '%s\n' "package v3; $1" > v3/nota.go
  printf '%s\n' "package v4; $2" > v4/nota.go
}

# Takes an exit code and the program's arguments. What it prints is left in the files out and err.
# The time limit catches a run that waits on a pipe.
expect_exit() {
  expected=$1
  shift
  code=0
  timeout 30 "$PROGRAM" "$@" > out 2> err || code=$?
  [ "$code" = "$expected" ] || { echo "$*: exit code $code, not $expected"; cat out err; exit 1; }
}

# Takes a file, and some text that it has to have.
expect_text() {
  grep -qF -- "$2" "$1" || { echo "expected '$2' in $1, but got:"; cat "$1"; exit 1; }
}

# Takes the hints, the exit code, the whole report and the whole message.
expect_run() {
  printf '%s\n' "$1" > hints.txt
  (expect_exit "$2" --from ./v3 --to ./v4 --hints hints.txt --out conv/gen.go "$root") &&
    [ "$(cat out)" = "$3" ] && [ "$(cat err)" = "${4-}" ] ||
    { printf 'with the hints:\n%s\nit printed:\n' "$1"; cat out err; exit 1; }
}

# Reads lines of an old value as JSON, an arrow, and the new value or the error.
expect_results() {
  cat > cases
  mkdir -p driver
  cp "$tests/driver.go" driver
  echo "package main; import \"notas/conv\"
    func init() { converters = map[string]any{\"$root\": conv.Convert$root} }" > driver/setup.go
  sed "s/ => .*//; s/^/\"$root\" /" cases | go run ./driver > results
  sed 's/.* => //' cases | diff - results
}
