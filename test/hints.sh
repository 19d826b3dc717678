#!/bin/sh
# Runs the built program with hints that do nothing, and with some that only just apply.
. "$(dirname "$0")/helpers.sh"
root=Nota

# Takes the old Nota's fields, the new one's, and the output package's own code.
given_fields() {
  given "type Frete int; type Nota struct { $1 }" "type Frete int; type Nota struct { $2 }"
  echo "package conv; ${3-}" > conv/conv.go
}

expect_error() {
  cp conv/gen.go before
  expect_run "$1" 2 '' "invconv: hint on line $2"
  cmp before conv/gen.go
}

fields='ModFrete Frete; Nome string'
given_fields "$fields" "$fields" 'import ("notas/v3"; "notas/v4")
  func mapFrete(code v3.Frete) v4.Frete { return v4.Frete(code + 1) }'
expect_run 'use mapFrete' 0 '1 converter: 2 filled, 0 unfilled (0 too close to call, 0 refused), 0 dropped'
given_fields "$fields" "$fields" 'func mapFrete(code int) int { return code + 1 }'
expect_error 'use mapFrete' '1: mapFrete converts int to int, which suits no pair of matched fields'

fields='Nome string; Serie *int; Obs []string'
given_fields "$fields" "$fields"
expect_error 'require Nota.Serie
require Nota.Nome' "2: Nota.Nome has type string, which isn't a pointer or a list of pointers"
expect_error 'zero Nota.Obs' "1: Nota.Obs has type []string, which isn't a pointer or a list of pointers"
given_fields "$fields" 'Nome string; Obs []string'
expect_error 'require Nota.Serie' '1: Nota.Serie has no match, and nor has any field inside it'

# A match that's refused or too close to call counts, so that the report can settle it.
given_fields "$fields" 'Nome string; Serie string; Obs []string' 'import "strconv"
  func digits(n int) string { return strconv.Itoa(n) }'
expect_run 'use digits' 1 'v3.Nota -> v4.Nota
  unfilled  Nota.Serie  refused Nota.Serie, *int to string: a missing value would look like a zero
  dropped   Nota.Serie  nothing reads this *int

1 converter: 2 filled, 1 unfilled (0 too close to call, 1 refused), 1 dropped'
given_fields 'CEP, C_ep *int' 'Cep int'
expect_run 'require Nota.CEP' 1 'v3.Nota -> v4.Nota
  unfilled  Nota.Cep   too close to call: may be Nota.CEP or Nota.C_ep
  dropped   Nota.CEP   nothing reads this *int
  dropped   Nota.C_ep  nothing reads this *int

1 converter: 0 filled, 1 unfilled (1 too close to call, 0 refused), 2 dropped'

# A required nil fails before it reaches a function that takes the pointer, which would panic.
given_fields "$fields" 'Nome string; Serie string; Obs []string' 'import "strconv"
  func serieText(n *int) string { return strconv.Itoa(*n) }'
cat > conv/conv_test.go <<'GO'
package conv

import ("notas/v3"; "testing")

func TestSerie(t *testing.T) {
	if _, err := ConvertNota(&v3.Nota{}); err == nil || err.Error() != "Serie: is missing" {
		t.Error("nil gave", err)
	}
	serie := 7
	if nota, err := ConvertNota(&v3.Nota{Serie: &serie}); err != nil || nota.Serie != "7" {
		t.Error("7 gave", nota, err)
	}
}
GO
for hint in 'pair Nota.Serie = Nota.Serie via serieText' 'use serieText'; do
  expect_run "require Nota.Serie
$hint" 0 '1 converter: 3 filled, 0 unfilled (0 too close to call, 0 refused), 0 dropped'
  go test ./conv
done
rm conv/conv_test.go

# Hints hold inside the structs that both revisions import. This takes the fields of both Notas, the
# output package's code, and the body of a test.
cat > comum/comum.go <<'GO'
package comum
type Centavos int64
type Total struct { Valor Centavos; Moeda string }
type Cambial struct { Valor Centavos; cambio int }
type Local struct { CEP *string; Rua string }
type Cartao struct { Numero, Bandeira string }
GO
given_shared() {
  family="import \"notas/comum\"; type Nota struct { $1 }"
  given "$family" "$family"
  echo "package conv; ${2-}" > conv/conv.go
}

expect_go() {
  echo "package conv; import (\"notas/comum\"; \"notas/v3\"; \"testing\")
    func TestIt(t *testing.T) { $1 }" > conv/conv_test.go
  go test ./conv
}

milesimos='import "notas/comum"; func milesimos(c comum.Centavos) comum.Centavos { return c * 10 }'
given_shared 'Frete comum.Centavos; Total comum.Total; Entrega comum.Local' "$milesimos"
expect_run 'use milesimos' 0 '2 converters: 5 filled, 0 unfilled (0 too close to call, 0 refused), 0 dropped'
expect_go 'got, _ := ConvertNota(&v3.Nota{Frete: 1, Total: comum.Total{Valor: 2, Moeda: "BRL"}})
  if got.Frete != 10 || got.Total != (comum.Total{Valor: 20, Moeda: "BRL"}) { t.Error(got) }'

given_shared 'Frete comum.Centavos; Total comum.Cambial; Entrega comum.Local' "$milesimos"
expect_error 'use milesimos' "1: comum.Cambial needs a converter of its own for this hint, but the output package can't reach Cambial.cambio"

given_shared 'Nome string; Cartao *comum.Cartao'
expect_run 'drop Cartao.Numero' 0 'comum.Cartao -> comum.Cartao
  unfilled  Cartao.Numero  no match for this string
  dropped   Cartao.Numero  as a hint asks

2 converters: 3 filled, 1 unfilled (0 too close to call, 0 refused), 1 dropped'

given_shared 'Nome string; Entregas []comum.Local'
expect_run 'require Local.CEP' 0 '1 converter: 2 filled, 0 unfilled (0 too close to call, 0 refused), 0 dropped'

given_shared 'Entrega, Retirada comum.Local'
echo 'package v4; import "notas/comum"; type Local struct { CEP, Rua string }
  type Nota struct { Entrega Local; Retirada comum.Local }' > v4/nota.go
expect_run 'require Local.CEP' 0 '2 converters: 4 filled, 0 unfilled (0 too close to call, 0 refused), 0 dropped'
expect_go '_, err := ConvertNota(&v3.Nota{Entrega: comum.Local{CEP: new(string)}})
  if err == nil || err.Error() != "Retirada.CEP: is missing" { t.Error(err) }'

given 'type Local struct { CEP *string; Rua string }; type Nota struct { Nome string; Entrega Local }' \
  'type Local struct { Linha string }; type Nota struct { Nome string; Entrega Local }'
echo 'package conv; import ("notas/v3"; "notas/v4")
  func linha(l v3.Local) v4.Local { return v4.Local{Linha: l.Rua + ", " + *l.CEP} }' > conv/conv.go
for name in Nota.Entrega.CEP Local.CEP; do
  expect_run "use linha
require $name" 0 '1 converter: 2 filled, 0 unfilled (0 too close to call, 0 refused), 0 dropped'
  expect_go 'var _ comum.Local
    if _, err := ConvertNota(&v3.Nota{}); err == nil || err.Error() != "Entrega.CEP: is missing" { t.Error(err) }'
done
