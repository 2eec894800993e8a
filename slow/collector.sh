#!/bin/sh
# Gives each test of go/collector_test.go 30 seconds. Run it in the package's folder.
set -e

stet build fairturns.stet --lib c -o go/lib
cd go
go test -count=1 -v -run UnderCollection . -slow
