#!/bin/sh
# Runs the generated code on an invoice whose items point back to it, and on long chains.
set -eu
mkdir work && cd work  # Go ignores a go.mod at the top of the temporary folder.
mkdir v3 v4 conv
printf 'module notas\ngo 1.16\n' > go.mod
cat > v3/nota.go <<'GO'
package v3
type Nota struct { Det []Det }
type Det struct { Item int; Nota *Nota }
type Link struct { Code string; Next *Link }
GO
sed 's/v3/v4/; s/string/int/' v3/nota.go > v4/nota.go
cat > conv/conv.go <<'GO'
package conv
import "strconv"
func number(code string) (int, error) { return strconv.Atoi(code) }
GO
cat > conv/conv_test.go <<'GO'
package conv

import ("notas/v3"; "testing")

func TestItemPointsBack(t *testing.T) {
	nota := &v3.Nota{}
	nota.Det = []v3.Det{{Nota: nota}}
	if got, err := ConvertNota(nota); got != nil || err == nil || err.Error() != "Det[0].Nota: closes a cycle" {
		t.Error(got, err)
	}
}
GO
echo 'use number' > hints
"$PROGRAM" --from ./v3 --to ./v4 --hints hints --out conv/gen.go Nota Link > report
go vet ./conv
go test ./conv
