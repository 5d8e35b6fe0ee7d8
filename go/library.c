#include "lib/mealshares_rt.c"
#include "lib/mealshares_try.c"
