#!/bin/sh
# Runs the built program on a real module: its exit codes, and what it leaves on disk.
. "$(dirname "$0")/helpers.sh"

# Both families are called nfe, and use a type from another module.
mkdir -p old/nfe new/nfe money
printf 'module shop\ngo 1.21\nrequire money v0.0.0\nreplace money => ./money\n' > go.mod
echo 'module money' > money/go.mod
echo 'package money; type Amount struct { cents int64 }' > money/money.go
cat > old/nfe/nfe.go <<'GO'
package nfe
import ("money"; "time")
type Nota struct { Total money.Amount; At time.Time; N int64 }
type Lote struct { Peso float64 }
type Code string
GO
sed 's/int64/int16/; s/float64/float32/; s/Nota/Invoice/' old/nfe/nfe.go > new/nfe/nfe.go
printf '//go:build ignore\n\npackage main\n' > old/nfe/ignored.go
job='--from ./old/nfe --to shop/new/nfe --out conv/gen.go'

expect_exit 0 $job Nota=Invoice
expect_text out '1 converter: 3 filled, 0 unfilled'
expect_text conv/gen.go 'func ConvertNotaToInvoice(src *fromnfe.Nota) (*tonfe.Invoice, error)'
go vet ./conv
[ -z "$(gofmt -l conv)" ]

# A type that's named twice gets one function.
expect_exit 1 $job Lote Lote=Lote
expect_exit 0 $job Nota=Invoice Nota=Invoice

# A second run gives the same file, even if the old one is damaged and is all that the package has.
cp conv/gen.go first
echo 'func broken(' >> conv/gen.go
rm conv/conv.go
expect_exit 0 $job Nota=Invoice
cmp first conv/gen.go

# A run that fails leaves the old file as it was.
expect_exit 2 $job Missing
expect_text err 'the source package has no type Missing'
expect_exit 2 $job Code
expect_text err "fromnfe.Code isn't a struct"
expect_exit 2 --from ./nowhere --to ./new/nfe --out conv/gen.go Lote
expect_text err "can't load ./nowhere"
expect_exit 2 --from old/nfe/nfe.go --to ./new/nfe --out conv/gen.go Lote
expect_text err "old/nfe/nfe.go is a file, so name its folder"
echo 'package conv; func ConvertLote() {}' > conv/mine.go
expect_exit 2 $job Lote
expect_text err 'ConvertLote redeclared'
(PATH=/nowhere "$PROGRAM" $job Lote 2> err) && exit 1
expect_text err "can't run the go command"
cmp first conv/gen.go

# A refusal still writes the rest.
expect_exit 1 $job --prefix Upgrade Lote
expect_text out 'some values would be rounded'
expect_text conv/gen.go 'func UpgradeLote('
go vet ./conv

# A file that was written by hand is left alone.
cp conv/mine.go first
expect_exit 2 --from ./old/nfe --to ./new/nfe --out conv/mine.go Lote
expect_text err "wasn't written by invconv"
cmp first conv/mine.go

# So is one that only quotes the tool's first line, or that another tool wrote.
for start in "// Mine.\n$(head -n 1 conv/gen.go)" '// Code generated by stringer. DO NOT EDIT.'; do
  printf "$start\npackage conv\n" | tee first > conv/mine.go
  expect_exit 2 --from ./old/nfe --to ./new/nfe --out conv/mine.go Lote
  expect_text err "wasn't written by invconv"
  cmp first conv/mine.go
done

expect_exit 0 --help
expect_text out usage
