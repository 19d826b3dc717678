#!/bin/sh
# Runs the generated conversion between every two integer types, on the values around every limit.
# A value has to arrive unchanged if the target can hold it, and be an error if it can't.
. "$(dirname "$0")/helpers.sh"

integers='int8 int16 int32 int64 int uint8 uint16 uint32 uint64 uint'
given '' ''
roots=''
converters=''
for from in $integers; do
  for to in $integers; do
    echo "type N${from}_$to struct { V $from }" >> v3/nota.go
    echo "type N${from}_$to struct { V $to }" >> v4/nota.go
    roots="$roots N${from}_$to"
    converters="$converters ConvertN${from}_$to,"
  done
done

cat > conv/conv.go <<GO
package main

import (
	"fmt"
	"log"
	"math/big"
	"reflect"
)

// set reports whether the field can hold n.
func set(field reflect.Value, n *big.Int) bool {
	if field.CanInt() {
		field.SetInt(n.Int64())
	} else {
		field.SetUint(n.Uint64())
	}
	return fmt.Sprint(field) == n.String()
}

func try(convert reflect.Value, n *big.Int) {
	src := reflect.New(convert.Type().In(0).Elem())
	if !set(src.Elem().Field(0), n) {
		return
	}
	fits := set(reflect.New(convert.Type().Out(0).Elem()).Elem().Field(0), n)
	got := convert.Call([]reflect.Value{src})
	if got[1].IsNil() != fits || fits && fmt.Sprint(got[0].Elem().Field(0)) != n.String() {
		log.Fatalln(convert.Type(), "of", n, "gave", got[0], got[1])
	}
}

func main() {
	for _, convert := range []any{$converters} {
		for bits := uint(0); bits <= 64; bits++ {
			for _, sign := range []int64{1, -1} {
				for _, offset := range []int64{-1, 0, 1} {
					n := new(big.Int).Lsh(big.NewInt(sign), bits)
					try(reflect.ValueOf(convert), n.Add(n, big.NewInt(offset)))
				}
			}
		}
	}
}
GO

expect_exit 0 --from ./v3 --to ./v4 --out conv/gen.go $roots
grep -q '^100 converters: 100 filled' out
go run ./conv

# The same file has to be right where an int has 32 bits. Not every machine can run such a program.
GOOS=linux GOARCH=386 go build -o narrow ./conv
printf 'package main\nfunc main() {}\n' > probe.go
GOOS=linux GOARCH=386 go build -o probe probe.go
if ./probe 2> /dev/null; then ./narrow; else echo 'the 32-bit program was built, but not run'; fi
