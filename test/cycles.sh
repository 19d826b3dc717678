#!/bin/sh
# Runs the generated code on an invoice whose items point back to it, and on long chains.
. "$(dirname "$0")/helpers.sh"
printf 'module notas\ngo 1.16\n' > go.mod
cat > v3/nota.go <<'GO'
package v3
type Nota struct { Det []Det }
type Det struct { Item int; Nota *Nota }
type Link struct { Code string; Next *Link }
GO
sed 's/v3/v4/; s/string/int/' v3/nota.go > v4/nota.go
cat > conv/conv.go <<'GO'
package conv
import "strconv"
func number(code string) (int, error) { return strconv.Atoi(code) }
GO
cat > conv/conv_test.go <<'GO'
package conv

import ("errors"; "notas/v3"; "strconv"; "strings"; "sync"; "testing"; "time")

func TestItemPointsBack(t *testing.T) {
	nota := &v3.Nota{}
	nota.Det = []v3.Det{{Nota: nota}}
	if got, err := ConvertNota(nota); got != nil || err == nil || err.Error() != "Det[0].Nota: closes a cycle" {
		t.Error(got, err)
	}
}

func chain(size int) []v3.Link {
	links := make([]v3.Link, size)
	for i := range links {
		links[i].Code = "7"
		if i > 0 { links[i-1].Next = &links[i] }
	}
	return links
}

// Each of these takes a fraction of a second. Copying the path on every level would take minutes.
func TestLongChains(t *testing.T) {
	const size = 100000
	start, links := time.Now(), chain(size)
	got, err := ConvertLink(&links[0])
	count := 0
	for ; got != nil && got.Code == 7; got = got.Next { count++ }
	if count != size { t.Error(count, "links arrived:", err) }

	links[size-1].Next = &links[0]
	if _, err = ConvertLink(&links[0]); err.Error() != strings.Repeat("Next.", size-1)+"Next: closes a cycle" {
		t.Error("a ring gave another error")
	}

	links[size-1].Code = "x"
	_, err = ConvertLink(&links[0])
	_, cause := strconv.Atoi("x")
	if !errors.Is(err, strconv.ErrSyntax) || err.Error() != strings.Repeat("Next.", size-1)+"Code: "+cause.Error() {
		t.Error("a bad last link gave another error")
	}
	if took := time.Since(start); took > 10*time.Second { t.Error("they took", took) }
}

func TestManyAtOnce(t *testing.T) {
	open, ring := chain(1000), chain(3)
	ring[2].Next = &ring[1]
	var done sync.WaitGroup
	for n := 0; n < 8; n++ {
		done.Add(1)
		go func() {
			defer done.Done()
			for i := 0; i < 100; i++ {
				if _, err := ConvertLink(&open[0]); err != nil { t.Error(err) }
				if _, err := ConvertLink(&ring[0]); err.Error() != "Next.Next.Next: closes a cycle" { t.Error(err) }
			}
		}()
	}
	done.Wait()
}
GO
echo 'use number' > hints
expect_exit 0 --from ./v3 --to ./v4 --hints hints --out conv/gen.go Nota Link
go vet ./conv
go test ./conv
