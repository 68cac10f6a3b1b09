// Has cgo compile the C half of the built library.
#include "lib/patrol_rt.c"
#include "lib/patrol_try.c"
