/* The neighbour index, which lists the nets that lie near a net. It isn't thread-safe. */
#ifndef NINDEX_H
#define NINDEX_H

#include "geometry.h"

typedef struct NIndex NIndex;

/* A net's id is its position in names. Returns NULL, and fills in error, if the file is refused. */
NIndex *nindex_load(const char *path, const char *const *names, size_t net_count,
                    GeometryError *error);

void nindex_free(NIndex *index);

size_t nindex_net_count(const NIndex *index);

/* A checksum of the geometry file, as it was when the index was loaded. */
uint64_t nindex_checksum(const NIndex *index);

/* Finds the other nets that have copper within distance of this net's, and returns how many there
   are. Each is listed once, in no particular order. The list lasts until the next call. */
size_t nindex_neighbours(NIndex *index, size_t net, int32_t distance, const size_t **neighbours);

#endif
