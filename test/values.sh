#!/bin/sh
# Runs the built program with hints that give values, and then runs the code that it writes.
. "$(dirname "$0")/helpers.sh"
echo 'package comum; type Local struct { Rua string; Pais uint16 }' > comum/comum.go

given 'type NFe struct { Versao string; Det []Det; Total Total }
  type Det struct { Nome string }; type Total struct { VNF string }' \
  'type Ambiente uint8; const (Producao Ambiente = 1; Homologacao Ambiente = 2)
  type NFe struct { Versao string; Amb Ambiente; Det []Det; Total Total }
  type Det struct { Nome string; Lote *string }; type Total struct { VFCP float64; VNF string }'
expect_run 'set NFe.Versao = "4.00"
set NFe.Amb = Producao
set Det.Lote = "lote #1 = A" # until the ERP has lots
set Total.VFCP = 0' 0 'v3.NFe -> v4.NFe
  set      NFe.Versao  to "4.00"
  set      NFe.Amb     to Producao
  dropped  NFe.Versao  nothing reads this string

v3.Det -> v4.Det
  set  Det.Lote  to "lote #1 = A"

v3.Total -> v4.Total
  set  Total.VFCP  to 0

3 converters: 8 filled, 0 unfilled (0 too close to call, 0 refused), 1 dropped'
expect_results <<'CASES'
{"Versao":"3.10","Det":[{}]} => {"Versao":"4.00","Amb":1,"Det":[{"Nome":"","Lote":"lote #1 = A"}],"Total":{"VFCP":0,"VNF":""}}
CASES

given 'import "notas/comum"; type NFe struct { Nome string; Entrega *comum.Local }' \
  'import "notas/comum"; type NFe struct { Nome string; Entrega *comum.Local; RespTec *RespTec }
  type RespTec struct { CNPJ string; Ativo bool; Fone *string }'
expect_run 'set NFe.RespTec.CNPJ = "11222333000181"
set NFe.RespTec.Ativo = true
set Local.Pais = 1058' 0 'v3.NFe -> v4.NFe
  set       NFe.RespTec.CNPJ   to "11222333000181"
  set       NFe.RespTec.Ativo  to true
  unfilled  NFe.RespTec.Fone   no match for this *string

comum.Local -> comum.Local
  set      Local.Pais  to 1058
  dropped  Local.Pais  nothing reads this uint16

2 converters: 6 filled, 1 unfilled (0 too close to call, 0 refused), 1 dropped'
expect_results <<'CASES'
{} => {"Nome":"","Entrega":null,"RespTec":{"CNPJ":"11222333000181","Ativo":true,"Fone":null}}
{"Entrega":{"Rua":"A","Pais":1}} => {"Nome":"","Entrega":{"Rua":"A","Pais":1058},"RespTec":{"CNPJ":"11222333000181","Ativo":true,"Fone":null}}
CASES

given 'type NFe struct { Nome string }' 'type NFe struct { Nome string; NNF int }'
expect_run 'set NFe.NNF = 2147483648' 2 '' \
  "invconv: hint on line 1: int can't hold 2147483648 exactly on every machine"

# A has a partner, B is filled from two groups, and C has to show whether the group in it was there.
given 'type NFe struct { A *struct { Old int }; P *struct { X int }; Q *struct { Y int }; C *struct { In *struct { Z int } } }' \
  'type NFe struct { A *struct { N int }; B *struct { N int; X, Y *int; In *struct { N int } }; C *struct { N, Z int } }'
expect_run 'set NFe.A.N = 1
set NFe.B.N = 2
set NFe.B.In.N = 3
pair NFe.B.X = NFe.P.X
pair NFe.B.Y = NFe.Q.Y
set NFe.C.N = 4' 0 'v3.NFe -> v4.NFe
  set       NFe.A.N     to 1
  set       NFe.B.N     to 2
  set       NFe.B.In.N  to 3
  set       NFe.C.N     to 4
  inferred  NFe.C.Z     from NFe.C.In.Z, by name or tag, at another depth
  dropped   NFe.A       nothing reads this *NFe_A

1 converter: 7 filled, 0 unfilled (0 too close to call, 0 refused), 1 dropped'
expect_results <<'CASES'
{} => {"A":null,"B":null,"C":null}
{"A":{},"C":{}} => {"A":{"N":1},"B":null,"C":null}
{"Q":{"Y":5},"C":{"In":{"Z":6}}} => {"A":null,"B":{"N":2,"X":null,"Y":5,"In":{"N":3}},"C":{"N":4,"Z":6}}
CASES

codes='type Pag int; const (Dinheiro Pag = 1; Cheque Pag = 2)
  type NFe struct { ModFrete Frete; Trechos []Frete; TPag Pag }'
old_frete='type Frete int; const (Emitente Frete = iota; Terceiros; Destinatario)'
new_frete='type Frete int; const (Emitente Frete = iota; Proprio; Terceiros; Destinatario)'
given "$old_frete; $codes" "$new_frete; $codes; const Pix Pag = 17"
expect_run '' 1 'v3.NFe -> v4.NFe
  unfilled  NFe.ModFrete  refused NFe.ModFrete, v3.Frete to v4.Frete: Destinatario was 2 and is now 3
  unfilled  NFe.Trechos   refused NFe.Trechos, []v3.Frete to []v4.Frete: Destinatario was 2 and is now 3
  dropped   NFe.ModFrete  nothing reads this v3.Frete
  dropped   NFe.Trechos   nothing reads this []v3.Frete

1 converter: 1 filled, 2 unfilled (0 too close to call, 2 refused), 2 dropped'

given "$old_frete; type NFe struct { ModFrete Frete; Det []Det }; type Det struct { CEAN string; Escala bool }" \
  "$new_frete; type NFe struct { ModFrete *Frete; Det []Det }; type Det struct { CEAN, Escala string }"
expect_run 'recode NFe.ModFrete = Terceiros -> Terceiros, 2 -> Destinatario else keep
recode Det.CEAN = "" -> "SEM GTIN" else keep
recode Det.Escala = true -> "S", false -> "N"' 0 \
  '2 converters: 4 filled, 0 unfilled (0 too close to call, 0 refused), 0 dropped'
expect_results <<'CASES'
{"ModFrete":1,"Det":[{},{"CEAN":"789","Escala":true}]} => {"ModFrete":2,"Det":[{"CEAN":"SEM GTIN","Escala":"N"},{"CEAN":"789","Escala":"S"}]}
{"ModFrete":2} => {"ModFrete":3,"Det":null}
{"ModFrete":9} => {"ModFrete":9,"Det":null}
CASES

fields='type NFe struct { Versao string; ModFrete Frete }'
given "$old_frete; $fields" "$new_frete; $fields"
expect_run 'set NFe.Versao = "4.00"
recode NFe.ModFrete = 1 -> 2, Terceiros -> 3' 2 '' 'invconv: hint on line 2: Terceiros is already listed, as 1'

# An unlisted value is shown as a hint would list it, and one that's kept is still checked.
given 'type N int; type S string; func (N) String() string { return "?" }; func (S) String() string { return "?" }
  type NFe struct { Transp Transp; Det []Det }; type Transp struct { ModFrete N }
  type Det struct { S *S; B *bool; F *float32; K int }' \
  'type NFe struct { Transp Transp; Det []Det }; type Transp struct { ModFrete int }
  type Det struct { S, B, F *int; K int8 }'
expect_run 'recode Transp.ModFrete = 0 -> 1, 1 -> 0
recode Det.S = "a" -> 1
recode Det.B = true -> 1
recode Det.F = 2 -> 1
recode Det.K = 1000 -> 1 else keep' 0 '3 converters: 7 filled, 0 unfilled (0 too close to call, 0 refused), 0 dropped'
expect_results <<'CASES'
{"Det":[{"S":"a","B":true,"F":2,"K":1000},{"K":5}]} => {"Transp":{"ModFrete":1},"Det":[{"S":1,"B":1,"F":1,"K":1},{"S":null,"B":null,"F":null,"K":5}]}
{"Transp":{"ModFrete":1}} => {"Transp":{"ModFrete":0},"Det":null}
{"Transp":{"ModFrete":7}} => Transp.ModFrete: 7 isn't listed
{"Det":[{},{"S":""}]} => Det[1].S: "" isn't listed
{"Det":[{"B":false}]} => Det[0].B: false isn't listed
{"Det":[{"F":0.1}]} => Det[0].F: 0.1 isn't listed
{"Det":[{"K":999}]} => Det[0].K: 999 doesn't fit in int8
CASES

given 'type NFe struct { Serie, IndPag *int; Entrega *Local }; type Local struct { CEP string }' \
  'type NFe struct { Serie int16; Forma, EntregaCEP string }'
expect_run 'default NFe.Serie = 1
default NFe.EntregaCEP = "00000000"
pair NFe.Forma = NFe.IndPag
recode NFe.Forma = 0 -> "vista", 1 -> "prazo"
default NFe.Forma = "outros"' 0 'v3.NFe -> v4.NFe
  inferred  NFe.EntregaCEP  from NFe.Entrega.CEP, by its joined name

1 converter: 3 filled, 0 unfilled (0 too close to call, 0 refused), 0 dropped'
expect_results <<'CASES'
{} => {"Serie":1,"Forma":"outros","EntregaCEP":"00000000"}
{"Serie":0,"IndPag":0,"Entrega":{}} => {"Serie":0,"Forma":"vista","EntregaCEP":""}
{"Serie":70000} => Serie: 70000 doesn't fit in int16
{"IndPag":2} => IndPag: 2 isn't listed
CASES

given 'type NFe struct { Serie *int; Nome string }' 'type NFe struct { Serie int; Nome string }'
expect_run 'default NFe.Serie = 1
default NFe.Nome = "CONSUMIDOR"' 2 '' \
  'invconv: hint on line 2: NFe.Nome has no match whose source could be missing'

# A has a partner with a group inside it, and B is filled from two groups.
given 'type NFe struct { A *struct { In *struct { N int } }; P *struct { X int }; Q *struct { Y int } }' \
  'type NFe struct { A *struct { N int }; B *struct { X, Y int } }'
expect_run 'default NFe.A.N = 1
pair NFe.B.X = NFe.P.X
pair NFe.B.Y = NFe.Q.Y
default NFe.B.X = 2
default NFe.B.Y = 3' 0 'v3.NFe -> v4.NFe
  inferred  NFe.A.N  from NFe.A.In.N, by name or tag, at another depth

1 converter: 3 filled, 0 unfilled (0 too close to call, 0 refused), 0 dropped'
expect_results <<'CASES'
{} => {"A":null,"B":null}
{"A":{},"P":{}} => {"A":{"N":1},"B":{"X":0,"Y":3}}
{"A":{"In":{}},"Q":{"Y":4}} => {"A":{"N":0},"B":{"X":2,"Y":4}}
CASES

# A struct that a zero leaves empty still gets its values, wherever it is.
parts='type Outer struct { Two [2]Local; Maybe *Local }; type Local struct { CEP string; Pais int'
given "type NFe struct { A *Local; B []*Local; C *Outer; G *struct { D Local } }; $parts }" \
  "type NFe struct { A Local; B []Local; C Outer; D Local }; $parts; X *struct { N int } }"
expect_run 'zero NFe.A
zero NFe.B
zero NFe.C
zero NFe.G
pair NFe.D = NFe.G.D
default Local.CEP = "0"
set Local.Pais = 1
set Local.X.N = 2' 0 'v3.Local -> v4.Local
  set      Local.Pais  to 1
  set      Local.X.N   to 2
  dropped  Local.Pais  nothing reads this int

3 converters: 9 filled, 0 unfilled (0 too close to call, 0 refused), 1 dropped'
missing='{"CEP":"0","Pais":1,"X":{"N":2}}'
empty='{"CEP":"","Pais":1,"X":{"N":2}}'
expect_results <<CASES
{"B":[null,{}]} => {"A":$missing,"B":[$missing,$empty],"C":{"Two":[$missing,$missing],"Maybe":null},"D":$missing}
{"A":{},"C":{},"G":{}} => {"A":$empty,"B":null,"C":{"Two":[$empty,$empty],"Maybe":null},"D":$empty}
CASES
