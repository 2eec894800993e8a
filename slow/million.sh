#!/bin/sh
# Hands out a million jobs among 10,000 customers, which takes minutes. Run it in the package's
# folder.
set -e

stet build fairturns.stet --lib c -o go/lib
cd go
go test -count=1 -timeout 1h -v -run TestTenThousandCustomers . -slow
