// cgo only compiles the C files in the package's own folder, so this brings in the generated ones.
#include "lib/fairturns_rt.c"
#include "lib/fairturns_try.c"
