#!/bin/sh
# Runs the built program, $PROGRAM, on real files, and with each way of finding Go's library.
set -eu

mkdir -p app/wire
echo 'module example.com/cam' > app/go.mod
cat > app/wire/wire.go <<'END'
package wire

func Skip(b []byte, n uint8) []byte {
	if len(b) < int(n) {
		return nil
	}
	return b[n:]
}
END
cat > app/trip.go <<'END'
package trip

import (
	"encoding/binary"

	"example.com/cam/wire"
)

func Speed(b []byte) uint16 {
	if len(b) < 5 {
		return 0
	}
	return binary.BigEndian.Uint16(wire.Skip(b, 4))
}
END
cat > expected <<'END'
app/trip.go:9:6: Speed needs 6 bytes of b
app/trip.go:13:9: uncovered: binary.BigEndian.Uint16(wire.Skip(b, 4)) can be 1 byte short
app/trip.go:13:2: fix: to protect the read above, before this statement, reject the record if len(b) < 6
app/wire/wire.go:3:6: Skip needs int(n) bytes of b, and makes its own checks
Checked 2 files, and found 1 uncovered read.
END

expect_exit() {
  wanted=$1
  shift
  code=0
  "$@" > out 2> err || code=$?
  [ "$code" = "$wanted" ] || { echo "$*: exit code $code, not $wanted: $(cat err)"; exit 1; }
}

expect_exit 1 env -u GOROOT "$PROGRAM" app
diff expected out
expect_exit 1 env GOROOT="$(go env GOROOT)" "$PROGRAM" app/
diff expected out
expect_exit 2 env GOROOT=app "$PROGRAM" app
grep -q 'set GOROOT' err

sed 's/len(b) < 5/len(b) < 6/' app/trip.go > fixed && mv fixed app/trip.go
expect_exit 0 "$PROGRAM" app

# A link that may be to a package is named.
mkdir app/testdata shared
ln -s testdata app/inside
ln -s ../shared app/outside
ln -s trip.go app/trip_test.go
expect_exit 0 "$PROGRAM" app
printf "shortrec: warning: app/%s wasn't searched, as it's a link\n" inside outside | diff - err

# A file that's named is read wherever it is, and nothing beside it is.
mkdir elsewhere
echo 'not Go' > app/wire/more.go
cd elsewhere
expect_exit 0 "$PROGRAM" ../app/wire/wire.go
echo 'shortrec: warning: only the named files in ../app/wire were checked, and the rest of their package may call their helpers' | diff - err

# A .go link that leads out of a folder is only followed if it's named.
mkdir linked
ln -s ../../app/wire/wire.go linked/wire.go
expect_exit 2 "$PROGRAM" linked
expect_exit 0 "$PROGRAM" linked/wire.go

# A folder of dependencies may be named by a link, or by another path than the search's.
mkdir -p cam/third/acme.io/wire secret
echo 'package cam; import "acme.io/wire"; func Kind(b []byte) { wire.Tag(b) }' > cam/trip.go
echo 'package wire; func Tag(b []byte) { _ = b[0] }' | tee cam/third/acme.io/wire/wire.go > secret/wire.go
for folder in "$PWD/cam/third" ../elsewhere/cam/third; do
  expect_exit 1 "$PROGRAM" --deps "$folder" cam
  grep -qF "for b[0] at $folder/acme.io/wire/wire.go" out
  grep -qx 'Checked 1 file, and found 1 uncovered read.' out
done
mv cam/third third
ln -s ../third cam/third
ln -s ../secret cam/other
expect_exit 1 env GOROOT="$(go env GOROOT)" "$PROGRAM" --deps cam/third cam
echo "shortrec: warning: cam/other wasn't searched, as it's a link" | diff - err

# No link leads out of it, whether to a file or to a package.
ln -sf ../../../secret/wire.go third/acme.io/wire/wire.go
expect_exit 2 "$PROGRAM" --deps third cam
rm -r third/acme.io/wire
ln -s ../../secret third/acme.io/wire
expect_exit 2 "$PROGRAM" --deps third cam
