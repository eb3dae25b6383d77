// Checks for the tests in C. One that fails ends its program.
#ifndef EXPECT_H
#define EXPECT_H

#include <stdio.h>
#include <stdlib.h>
#include "phonetree.h"

#define EXPECT(condition) \
  ((condition) ? (void)0 : (printf("FAILED, %s:%d: %s\n", __FILE__, __LINE__, #condition), exit(1)))
#define EXPECT_OK(call) EXPECT((call).kind == phonetree_NothingOrRefusal_ok)

#endif
