#!/bin/sh
# Sets up a service as README.md says, vendors its modules, and runs it from that copy alone. It runs
# in the package's folder.
set -e

work=$(mktemp -d)
trap 'rm -rf "$work"' EXIT
mkdir "$work/go" "$work/service"
cp go/go.mod go/*.go go/*.c "$work/go"
stet build fairturns.stet --lib c -o "$work/go/lib"

cd "$work/service"
cat > go.mod <<END
module service

go 1.24

require fairturns v0.0.0

replace fairturns => ../go
END
cat > main.go <<END
package main

import (
	"fmt"
	"time"

	"fairturns"
)

func main() {
	farm := fairturns.New()
	defer farm.Close()
	fmt.Println(farm.SetWeight("ann", 1), farm.Submit("ann", "a1", time.Second))
	fmt.Println(farm.Next())
}
END
go mod vendor
rm -r ../go
go build
test "$(./service)" = "<nil> <nil>
{a1 ann 1s } true"
