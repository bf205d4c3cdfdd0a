#include "allocate.h"

#include <stdint.h>
#include <stdlib.h>
#include <string.h>

void *reallocate(void *memory, size_t count, size_t size) {
  if (count >= SIZE_MAX / size) abort();

  /* Asked for no bytes, realloc may return NULL, which would look like running out. So there's
     always room for one more. */
  memory = realloc(memory, (count + 1) * size);
  if (!memory) abort();
  return memory;
}

void *allocate(size_t count, size_t size) {
  return memset(reallocate(NULL, count, size), 0, count * size);
}
