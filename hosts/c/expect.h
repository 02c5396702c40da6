// The one check that the C tests use.
#include <stdio.h>
#include <stdlib.h>

#define EXPECT(is_true) \
  do { if (!(is_true)) { printf("FAILED at line %d: %s\n", __LINE__, #is_true); exit(1); } } while (0)
