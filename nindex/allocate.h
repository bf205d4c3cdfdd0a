/* Like calloc and realloc, but they abort if memory runs out. */
#ifndef NINDEX_ALLOCATE_H
#define NINDEX_ALLOCATE_H

#include <stddef.h>

void *allocate(size_t count, size_t size);
void *reallocate(void *memory, size_t count, size_t size);

#endif
