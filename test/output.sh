#!/bin/sh
# Runs the built program with outputs that would be of no use, and with some that only look so.
. "$(dirname "$0")/helpers.sh"
given 'type Nota struct { N int }' 'type Nota struct { N int8 }'

# Takes the exit code that's expected, the output, and any text that the message has to have.
check() {
  expect_exit "$1" --from ./v3 --to ./v4 --out "$2" Nota
  [ $# = 2 ] || expect_text err "$3"
}

check 2 conv/v3_to_js.go v3_to_js.go
[ ! -e conv/v3_to_js.go ]

# The go command says what's right: a name is accepted just if a file of that name gets built.
check_name() {
  echo 'package conv; func Probe() {}' > "conv/$1"
  expected=2
  if go build ./conv 2> /dev/null && go list -f '{{.GoFiles}}' ./conv | grep -qF -- "$1"; then expected=0; fi
  rm "conv/$1"
  if [ "$expected" = 0 ]; then check 0 "conv/$1"; rm "conv/$1"; else check 2 "conv/$1" "$1"; fi
  [ ! -e "conv/$1" ]
}

os=$(go env GOOS) arch=$(go env GOARCH)
for name in "a_$os" "a_$arch" "a_${os}_$arch" "a_${arch}_$os" "a_${os}_wasm" "a_plan9_$arch" a_plan9 \
  a_wasm a_js.gen a.b_js a_js_b a_JS a_unix js a_test a_js_test _a .a +a -a @a 3a ção Conv; do
  check_name "$name.go"
done

# The system is the one that Go is set to build for.
for name in a_windows.go a_linux.go a_386.go a_arm64.go; do
  (export GOOS=windows GOARCH=386; check_name "$name")
done
(export GOFLAGS=-tags=nfe,zos; check_name a_zos.go)

mkfifo conv/pipe.go
check 2 conv/pipe.go "conv/pipe.go isn't a regular file"
rm conv/pipe.go

# Nor is anything else that isn't a regular file opened, even through a link.
mkfifo pipe
mkdir folder
for target in ../pipe ../folder /dev/null /dev/zero; do
  ln -s "$target" conv/gen.go
  check 2 conv/gen.go "conv/gen.go isn't a regular file"
  rm conv/gen.go
done
check 2 /dev/null /dev/null

echo 'package conv; func ConvertNota() {}' > conv/x_test.go
check 2 conv/gen.go ConvertNota
echo 'package conv; func fillNota() {}' > conv/x_test.go
check 0 conv/gen.go
go test ./conv > log
rm conv/x_test.go conv/gen.go

# Takes a file's name and its code, and prints the exit code and the file that's written.
outcome_with() {
  echo "package conv; $2" > "conv/$1"
  "$PROGRAM" --from ./v3 --to ./v4 --out conv/gen.go Nota > out 2> err && cat conv/gen.go || echo $?
  rm -f "conv/$1" conv/gen.go
}

# A name has the same effect in a test file as in any other, however it's declared.
for code in 'var _, ConvertNota int' 'const (a = 1; fillNota; fillNota2)' 'type v3 int' \
  'func fmt() {}' 'type new int' 'var err, src, i, min int' 'func init() {}' \
  'type T int; func (T) ConvertNota() { var fillNota int; _ = fillNota }' \
  'import ConvertNota "fmt"; var _ = ConvertNota.Sprint' 'import v3 "fmt"; var _ = v3.Sprint'; do
  [ "$(outcome_with x_test.go "$code")" = "$(outcome_with x.go "$code")" ] ||
    { echo "a test file differs with: $code"; exit 1; }
done

# Nothing else in a test file has any effect, and nor has a name in another package's test.
check 0 conv/gen.go
mv conv/gen.go plain
for code in 'package conv; var _ = ConvertLote' 'package conv; import "notas/missing"' \
  'package conv; var a, a int; func f( {' 'package conv; import (' 'not Go' \
  'package other; func ConvertNota() {}' 'package conv_test; func ConvertNota() {}'; do
  echo "$code" > conv/a_test.go
  check 0 conv/gen.go
  cmp plain conv/gen.go
done

# A test that was saved as UTF-16 makes go list give up on the package's imports.
echo 'package conv; import "notas/v3"; var _ v3.Nota' > conv/uses.go
printf '\377\376p\000a\000' > conv/a_test.go
check 0 conv/gen.go
cmp plain conv/gen.go

# A mistake doesn't hide the file's names.
printf 'package conv\nfunc f() { 1 + }\nfunc ConvertNota() {}\n' > conv/a_test.go
check 2 conv/gen.go ConvertNota

# The converters are built without the tests, so they can't call a function from one.
echo 'package conv; func small(int) int8 { return 0 }' > conv/a_test.go
echo 'use small' > hints
expect_exit 2 --from ./v3 --to ./v4 --hints hints --out conv/gen.go Nota
expect_text err 'has no func small'
