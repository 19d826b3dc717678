#!/bin/sh
# Generates the example's converters, without hints and then with them, and runs its Go tests.
set -eu
cp -R "$(dirname "$0")/../example" example
cd example

code=0
"$PROGRAM" --from ./v3 --to ./v4 --out convert/v3_to_v4.go NFe > report || code=$?
[ "$code" = 1 ]
grep -q 'Cliente.Email  *too close to call: may be Cliente.Cobranca.Email or Cliente.Entrega.Email' report
grep -qx '6 converters: 14 filled, 5 unfilled (1 too close to call, 2 refused), 6 dropped' report
go build ./...

echo 'skip Item.Pesso' > typo
code=0
"$PROGRAM" --from ./v3 --to ./v4 --hints typo --out convert/v3_to_v4.go NFe 2> error || code=$?
[ "$code" = 2 ]
grep -qx 'invconv: hint on line 1: Item has no field Pesso' error

mkdir bin
printf '#!/bin/sh\nexec "$PROGRAM" "$@"\n' > bin/invconv
chmod +x bin/invconv
PATH="$PWD/bin:$PATH" go generate ./... > report
grep -qx '6 converters: 18 filled, 1 unfilled (0 too close to call, 0 refused), 2 dropped' report
go vet ./...
go test ./...
