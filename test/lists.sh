#!/bin/sh
# Runs the built program on lists that fill optional values, and then runs the code that it writes.
. "$(dirname "$0")/helpers.sh"
echo 'package comum; type Med struct { NLote string; QLote *int }' > comum/comum.go

given 'type NFe struct { Det []Det }; type Det struct { XProd string; Med []Med }
  type Med struct { NLote string; VPMC int64 }' \
  'type NFe struct { Det []Det }; type Det struct { XProd string; Med *Med }
  type Med struct { CProdANVISA string; VPMC int32 }'
expect_run '' 0 'v3.Med -> v4.Med
  unfilled  Med.CProdANVISA  no match for this string
  dropped   Med.NLote        nothing reads this string

3 converters: 4 filled, 1 unfilled (0 too close to call, 0 refused), 1 dropped'
expect_results <<'CASES'
{"Det":[{},{"Med":[]}]} => {"Det":[{"XProd":"","Med":null},{"XProd":"","Med":null}]}
{"Det":[{"Med":[{"VPMC":7}]}]} => {"Det":[{"XProd":"","Med":{"CProdANVISA":"","VPMC":7}}]}
{"Det":[{},{},{"Med":[{"VPMC":3000000000}]}]} => Det[2].Med[0].VPMC: 3000000000 doesn't fit in int32
{"Det":[{},{},{"Med":[{},{}]}]} => Det[2].Med: has 2 items, but only one fits
CASES

given 'type NFe struct { Fone []string; Serie []int64; Email *[]string; Lacre []*string; Obs [][]string }' \
  'type NFe struct { Fone *string; Serie *int16; Email, Lacre *string; Obs []*string }'
expect_run '' 0 '1 converter: 5 filled, 0 unfilled (0 too close to call, 0 refused), 0 dropped'
expect_results <<'CASES'
{"Email":[],"Lacre":[null],"Obs":[null,[]]} => {"Fone":null,"Serie":null,"Email":null,"Lacre":null,"Obs":[null,null]}
{"Fone":[""],"Serie":[0],"Email":["e"],"Lacre":["l"],"Obs":[["a"],["b"]]} => {"Fone":"","Serie":0,"Email":"e","Lacre":"l","Obs":["a","b"]}
{"Serie":[70000]} => Serie[0]: 70000 doesn't fit in int16
{"Email":["a","b","c"]} => Email: has 3 items, but only one fits
{"Lacre":[null,"l"]} => Lacre: has 2 items, but only one fits
{"Obs":[[],["a","a"]]} => Obs[1]: has 2 items, but only one fits
CASES

given 'type Frete int; const Terceiros Frete = 2
  type NFe struct { Fone []string; Lacre [1]string; Peso []float64; ModFrete []Frete }' \
  'type Frete int; const Terceiros Frete = 3
  type NFe struct { Fone string; Lacre *string; Peso *float32; ModFrete *Frete }'
expect_run 'default NFe.Fone = "0"' 1 'v3.NFe -> v4.NFe
  unfilled  NFe.Fone      refused NFe.Fone, []string to string: some items could be left out
  unfilled  NFe.Lacre     refused NFe.Lacre, [1]string to *string: some items could be left out
  unfilled  NFe.Peso      refused NFe.Peso, []float64 to *float32: some values would be rounded
  unfilled  NFe.ModFrete  refused NFe.ModFrete, []v3.Frete to *v4.Frete: Terceiros was 2 and is now 3
  dropped   NFe.Fone      nothing reads this []string
  dropped   NFe.Lacre     nothing reads this [1]string
  dropped   NFe.Peso      nothing reads this []float64
  dropped   NFe.ModFrete  nothing reads this []v3.Frete

1 converter: 0 filled, 4 unfilled (0 too close to call, 4 refused), 4 dropped'

given 'type NFe struct { Fones []string `xml:"fone"`; Tel *string `json:"fone"` }' \
  'type NFe struct { Contato *string `xml:"fone"` }'
expect_run '' 1 'v3.NFe -> v4.NFe
  unfilled  NFe.Contato  too close to call: may be NFe.Fones or NFe.Tel
  dropped   NFe.Fones    nothing reads this []string
  dropped   NFe.Tel      nothing reads this *string

1 converter: 0 filled, 1 unfilled (1 too close to call, 0 refused), 2 dropped'

given 'type NFe struct { Fone []string; Remedios []Med }; type Med struct { VPMC int64 }' \
  'type NFe struct { Fone *string; Medicamento *Med }; type Med struct { VPMC int64 }'
expect_run 'default NFe.Fone = "0"' 0 'v3.NFe -> v4.NFe
  inferred  NFe.Medicamento  from NFe.Remedios, by type alone

2 converters: 3 filled, 0 unfilled (0 too close to call, 0 refused), 0 dropped'
expect_results <<'CASES'
{} => {"Fone":"0","Medicamento":null}
{"Fone":[]} => {"Fone":"0","Medicamento":null}
{"Fone":[""],"Remedios":[{}]} => {"Fone":"","Medicamento":{"VPMC":0}}
{"Fone":["1","2"]} => Fone: has 2 items, but only one fits
CASES

# A default looks at every layer on the way to the item.
given 'type NFe struct { A *[]*int; B [][]int; C []*int }' 'type NFe struct { A, B, C *int }'
expect_run 'default NFe.A = 1
default NFe.B = 2
default NFe.C = 3
require NFe.C' 0 '1 converter: 3 filled, 0 unfilled (0 too close to call, 0 refused), 0 dropped'
expect_results <<'CASES'
{} => {"A":1,"B":2,"C":3}
{"A":[],"B":[],"C":[]} => {"A":1,"B":2,"C":3}
{"A":[null],"B":[[]]} => {"A":1,"B":2,"C":3}
{"A":[0],"B":[[0]],"C":[0]} => {"A":0,"B":0,"C":0}
{"C":[null]} => C[0]: is missing
CASES

given 'type NFe struct { Med []Med }; type Med struct { NLote string; VPMC int64 }' \
  'type NFe struct { Rastro []Rastro; Med *Med }; type Rastro struct { NLote string }
  type Med struct { CProdANVISA string; VPMC int64 }'
expect_run 'pair NFe.Rastro = NFe.Med
pair NFe.Med = NFe.Med
set Med.CProdANVISA = "ISENTO"' 0 'v3.Med -> v4.Rastro
  dropped  Med.VPMC  nothing reads this int64

v3.Med -> v4.Med
  set      Med.CProdANVISA  to "ISENTO"
  dropped  Med.NLote        nothing reads this string

3 converters: 5 filled, 0 unfilled (0 too close to call, 0 refused), 2 dropped'
expect_results <<'CASES'
{"Med":[]} => {"Rastro":[],"Med":null}
{"Med":[{"NLote":"a","VPMC":7}]} => {"Rastro":[{"NLote":"a"}],"Med":{"CProdANVISA":"ISENTO","VPMC":7}}
CASES

given 'type NFe struct { CST []int }' 'type NFe struct { CST *int }'
expect_run 'recode NFe.CST = 1 -> 2 else keep' 2 '' \
  "invconv: hint on line 1: CST has type []int, which isn't a string, a number, a bool or a pointer to one"

# Hints are obeyed inside an item that both families share.
given 'import "notas/comum"; type NFe struct { Med []*comum.Med }' \
  'import "notas/comum"; type NFe struct { Med *comum.Med }'
expect_run 'require Med.QLote
require NFe.Med' 0 '1 converter: 1 filled, 0 unfilled (0 too close to call, 0 refused), 0 dropped'
expect_results <<'CASES'
{} => {"Med":null}
{"Med":[null]} => Med[0]: is missing
{"Med":[{}]} => Med[0].QLote: is missing
CASES
expect_run 'default Med.QLote = 1' 0 '2 converters: 3 filled, 0 unfilled (0 too close to call, 0 refused), 0 dropped'
expect_results <<'CASES'
{"Med":[{"NLote":"a"}]} => {"Med":{"NLote":"a","QLote":1}}
CASES

# A path into the new group takes the item apart.
given 'type NFe struct { Det []Det }; type Det struct { Med *[]*Med }
  type Med struct { NLote string; VPMC int64; Tipo *int }' \
  'type NFe struct { Det []Det }; type Det struct { Med *Med }
  type Med struct { CProdANVISA string; VPMC int32; Tipo int }'
expect_run 'set Det.Med.CProdANVISA = "ISENTO"
default Det.Med.Tipo = 9
recode Det.Med.Tipo = 1 -> 2
drop Med.NLote' 0 'v3.Det -> v4.Det
  set      Det.Med.CProdANVISA  to "ISENTO"
  dropped  Det.Med.NLote        as a hint asks

2 converters: 4 filled, 0 unfilled (0 too close to call, 0 refused), 1 dropped'
expect_results <<'CASES'
{"Det":[{},{"Med":[]},{"Med":[null]}]} => {"Det":[{"Med":null},{"Med":null},{"Med":null}]}
{"Det":[{"Med":[{"VPMC":7}]}]} => {"Det":[{"Med":{"CProdANVISA":"ISENTO","VPMC":7,"Tipo":9}}]}
{"Det":[{"Med":[{"Tipo":1}]}]} => {"Det":[{"Med":{"CProdANVISA":"ISENTO","VPMC":0,"Tipo":2}}]}
{"Det":[{},{"Med":[{"VPMC":3000000000}]}]} => Det[1].Med[0].VPMC: 3000000000 doesn't fit in int32
{"Det":[{"Med":[null,{}]}]} => Det[0].Med: has 2 items, but only one fits
CASES
expect_run 'drop Det.Med.NLote' 2 '' "invconv: hint on line 1: Det.Med isn't a struct or a pointer to one"

# The group is made for the paired field, so an empty list would look like a zero.
given 'type NFe struct { Cod int; Med []*Med }; type Med struct { A, B int }' \
  'type NFe struct { Med *Med }; type Med struct { Cod, A int; B *int }'
expect_run 'pair NFe.Med.Cod = NFe.Cod
require NFe.Med' 1 'v3.NFe -> v4.NFe
  unfilled  NFe.Med.A  refused NFe.Med.A, int to int: a missing value would look like a zero
  dropped   NFe.Med.A  nothing reads this int

1 converter: 2 filled, 1 unfilled (0 too close to call, 1 refused), 1 dropped'
expect_results <<'CASES'
{"Cod":1} => {"Med":{"Cod":1,"A":0,"B":null}}
{"Cod":1,"Med":[{"B":2}]} => {"Med":{"Cod":1,"A":0,"B":2}}
{"Med":[null]} => Med[0]: is missing
CASES

# One list is both converted whole and taken apart, with a required field in its item.
given 'type NFe struct { Med []Med }; type Med struct { Q *int }' \
  'type NFe struct { Rastro []Rastro; Med *Med }; type Rastro struct { Q int }; type Med struct { N, Qtd int }'
expect_run 'pair NFe.Rastro = NFe.Med
pair NFe.Med = NFe.Med
set NFe.Med.N = 1
pair Med.Qtd = Med.Q
require Med.Q' 0 'v3.NFe -> v4.NFe
  set  NFe.Med.N  to 1

2 converters: 4 filled, 0 unfilled (0 too close to call, 0 refused), 0 dropped'
expect_results <<'CASES'
{"Med":[]} => {"Rastro":[],"Med":null}
{"Med":[{"Q":2}]} => {"Rastro":[{"Q":2}],"Med":{"N":1,"Qtd":2}}
{"Med":[{}]} => Med[0].Q: is missing
{"Med":[{"Q":2},{}]} => Med[1].Q: is missing
{"Med":[{"Q":2},{"Q":2}]} => Med: has 2 items, but only one fits
CASES

# A function for the whole list gets it whole, whichever layer of the target it returns.
echo 'package conv; func size(s string) int { return len(s) }
  func count(s []string) int { return len(s) }; func last(s []int8) *int { n := int(s[len(s)-1]); return &n }' > conv/conv.go
given 'type NFe struct { A, B []string; C [][]string; D []int8 }' 'type NFe struct { A, B, C *int; D **int }'
expect_run 'use size
use count
use last
pair NFe.A = NFe.A via size' 0 '1 converter: 4 filled, 0 unfilled (0 too close to call, 0 refused), 0 dropped'
expect_results <<'CASES'
{"D":[1]} => {"A":null,"B":0,"C":null,"D":1}
{"A":["abc"],"B":["a","b"],"C":[["a","b"]],"D":[1,5]} => {"A":3,"B":2,"C":2,"D":5}
{"A":["a","b"]} => A: has 2 items, but only one fits
CASES

# An empty list is missing for a function that takes its item, and not for one that takes it whole.
given 'type NFe struct { A, B []string; C [][]string }' 'type NFe struct { A, B, C *int }'
expect_run 'use count
pair NFe.A = NFe.A via size
default NFe.A = 7
default NFe.B = 8
default NFe.C = 9' 0 '1 converter: 3 filled, 0 unfilled (0 too close to call, 0 refused), 0 dropped'
expect_results <<'CASES'
{"C":[null]} => {"A":7,"B":8,"C":9}
{"A":[],"B":[],"C":[]} => {"A":7,"B":0,"C":9}
{"A":[""],"C":[[]]} => {"A":0,"B":8,"C":0}
CASES

# A cycle may go through a list's item.
given 'type NFe struct { N int; Next []NFe }' 'type NFe struct { N int; Next *NFe }'
cat > main.go <<'GO'
package main

import ("fmt"; "notas/conv"; "notas/v3")

func main() {
	ring := make([]v3.NFe, 1)
	ring[0].Next = ring
	fmt.Println(conv.ConvertNFe(&ring[0]))
}
GO
expect_run '' 0 '1 converter: 2 filled, 0 unfilled (0 too close to call, 0 refused), 0 dropped'
[ "$(go run .)" = '<nil> Next[0]: closes a cycle' ]
