module fairturns

go 1.24
