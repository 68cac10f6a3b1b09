#include <stdlib.h>
#include "lib/patrol.h"

// The header defines each of these types as a macro too, which cgo can't match up across Go files.
#undef patrol_MomentList
#undef patrol_Str
#undef patrol_Text
