#!/bin/sh
# Runs the built program on small families, and compares its whole answer to each.
. "$(dirname "$0")/helpers.sh"

# The output package may call a converter that isn't written yet.
given 'type Nota struct { Razão_Social string; VNF int64 `xml:"vNF"`; Fax string }' \
  'type NFe struct { RazaoSocial string; Total int32 `json:"v_nf"` }'
echo 'package conv; var _ = UpgradeNotaToNFe' > conv/conv.go
expect_exit 0 --from ./v3 --to ./v4 --out conv/gen.go --prefix Upgrade Nota=NFe
diff - out <<'REPORT'
v3.Nota -> v4.NFe
  dropped  Nota.Fax  nothing reads this string

1 converter: 2 filled, 0 unfilled (0 too close to call, 0 refused), 1 dropped
REPORT
rm conv/gen.go

# A file that was written by hand is left alone, even if it has only a package line.
given 'type NFe struct { Nome string }' 'type NFe struct { Nome string }'
echo 'package conv' | tee before > conv/conv.go
expect_exit 2 --from ./v3 --to ./v4 --out conv/conv.go NFe
expect_text err "conv/conv.go wasn't written by invconv"
[ ! -s out ]
cmp before conv/conv.go

given 'type NFe struct { Entrega, Retirada Local; Cobranca, Fiscal Contato }
  type Local struct { CEP string }; type Contato struct { Email string }' \
  'type NFe struct { Entrega, Destino Local; Email string }; type Local struct { CEP string }'
expect_run '' 1 'v3.NFe -> v4.NFe
  unfilled  NFe.Destino   too close to call: may be NFe.Retirada, but other fields have its type too
  unfilled  NFe.Email     too close to call: may be NFe.Cobranca.Email or NFe.Fiscal.Email
  dropped   NFe.Retirada  nothing reads this v3.Local
  dropped   NFe.Cobranca  nothing reads this v3.Contato
  dropped   NFe.Fiscal    nothing reads this v3.Contato

2 converters: 2 filled, 2 unfilled (2 too close to call, 0 refused), 3 dropped'

# A moved field is looked for three groups down, and no further.
given 'type NFe struct { Dest Dest }; type Dest struct { Ender Ender }; type Ender struct { Mun Mun }
  type Mun struct { CEP string; Estado Estado }; type Estado struct { UF string }' \
  'type NFe struct { CEP, UF string }'
expect_run '' 0 'v3.NFe -> v4.NFe
  inferred  NFe.CEP                    from NFe.Dest.Ender.Mun.CEP, by name or tag, at another depth
  unfilled  NFe.UF                     no match for this string
  dropped   NFe.Dest.Ender.Mun.Estado  nothing reads this v3.Estado

1 converter: 1 filled, 1 unfilled (0 too close to call, 0 refused), 1 dropped'

given 'type NFe struct { Serie *int; Obs string; Lacres [2]string; Linhas []string; Emissao string }' \
  'import "time"; type NFe struct { Serie int; Obs string; Lacres [3]string; Linhas [][]string; Emissao time.Time }'
expect_run 'zero NFe.Serie
skip NFe.Obs' 1 'v3.NFe -> v4.NFe
  unfilled  NFe.Obs      as a hint asks
  unfilled  NFe.Lacres   refused NFe.Lacres, [2]string to [3]string: the list would be padded with zeros
  unfilled  NFe.Linhas   refused NFe.Linhas, []string to [][]string: either the whole list or each item could become an inner list
  unfilled  NFe.Emissao  refused NFe.Emissao, string to time.Time: no conversion between these types is known to be safe
  dropped   NFe.Obs      nothing reads this string
  dropped   NFe.Lacres   nothing reads this [2]string
  dropped   NFe.Linhas   nothing reads this []string
  dropped   NFe.Emissao  nothing reads this string

1 converter: 1 filled, 4 unfilled (0 too close to call, 3 refused), 4 dropped'

given 'type NFe struct { Entrega Local }; type Local struct { Rua string }' \
  'type NFe struct { Entrega Local }; type Local struct { Rua, Pais string }'
expect_run 'skip NFe.Entrega
set NFe.Entrega.Pais = "BR"' 2 '' \
  'invconv: hint on line 2: Entrega.Pais is inside Entrega, which is skipped, too close to call or converted as a whole'

given 'type NFe struct { Seguro, Frete Money }; type Money struct { Valor int64 }' \
  'type NFe struct { Seguro Money; Total Total }; type Total struct { Frete Money }
  type Money struct { Valor int64 }'
echo 'package conv; import ("notas/v3"; "notas/v4")
  func cambio(m v3.Money) v4.Money { return v4.Money{Valor: m.Valor * 100} }' > conv/conv.go
expect_run 'use cambio' 2 '' \
  'invconv: hint on line 1: Total.Frete.Valor would be filled from Frete.Valor without this hint, so settle it or its group with a hint on NFe'

# The code is the reason that's given, though the pointer would be refused as well.
echo 'package conv' > conv/conv.go
echo 'package comum; type Frete int; type Transp struct { ModFrete Frete; Obs string }
  type Lacrado struct { ModFrete Frete; lacre string }' > comum/comum.go
given 'import "notas/comum"; const Terceiros comum.Frete = 2
  type NFe struct { Transp comum.Transp; Redespacho *comum.Lacrado }' \
  'import "notas/comum"; const Terceiros comum.Frete = 3
  type NFe struct { Transp comum.Transp; Redespacho comum.Lacrado }'
expect_run 'recode Transp.ModFrete = Terceiros -> Terceiros else keep' 1 'v3.NFe -> v4.NFe
  unfilled  NFe.Redespacho  refused NFe.Redespacho, *comum.Lacrado to comum.Lacrado: Terceiros was 2 and is now 3
  dropped   NFe.Redespacho  nothing reads this *comum.Lacrado

2 converters: 3 filled, 1 unfilled (0 too close to call, 1 refused), 1 dropped'
