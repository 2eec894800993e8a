#!/bin/sh
# Measures the memory in README.md's table, on Linux. Run it in the package's folder.
set -e

stet build fairturns.stet --lib c -o go/lib
cd go
go test -count=1 -v -run TestMemoryOfOneBatch . -slow
go test -count=1 -v -run TestMemoryOfABatchForEachJob . -slow
