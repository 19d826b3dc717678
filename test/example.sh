#!/bin/sh
# Generates the example's converters as README.md shows, and runs its Go tests.
. "$(dirname "$0")/helpers.sh"
cp -R "$tests/../example" example
cd example

# Takes a file whose whole text README.md has to show, as an indented block.
expect_shown() {
  case "$(cat "$tests/../README.md")" in
    *"$(sed 's/^./    &/' "$1")"*) ;;
    *) echo "README.md doesn't show:"; cat "$1"; exit 1 ;;
  esac
}

expect_exit 1 --from ./v3 --to ./v4 --out convert/v3_to_v4.go NFe
grep -q 'Cliente.Email  *too close to call: may be Cliente.Cobranca.Email or Cliente.Entrega.Email' out
grep -qx '6 converters: 14 filled, 5 unfilled (1 too close to call, 2 refused), 6 dropped' out
expect_shown out
go build ./...

echo 'skip Item.Pesso' > typo
expect_exit 2 --from ./v3 --to ./v4 --hints typo --out convert/v3_to_v4.go NFe
grep -qx 'invconv: hint on line 1: Item has no field Pesso' err

mkdir bin
printf '#!/bin/sh\nexec "$PROGRAM" "$@"\n' > bin/invconv
chmod +x bin/invconv
PATH="$PWD/bin:$PATH" go generate ./... > report
grep -qx '6 converters: 18 filled, 1 unfilled (0 too close to call, 0 refused), 2 dropped' report
expect_shown convert/hints.txt
expect_shown report
go vet ./...
go test ./...
