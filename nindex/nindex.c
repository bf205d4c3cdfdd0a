#include "nindex.h"

#include <stdlib.h>

struct NIndex {
  Geometry geometry;
  size_t *found; /* The neighbours that the current search has found. */
  size_t found_count;
  unsigned char *is_found; /* By net. All 0 between searches. */
};

NIndex *nindex_load(const char *path, const char *const *names, size_t net_count,
                    GeometryError *error) {
  NIndex *index = allocate(1, sizeof *index);
  if (!geometry_read(&index->geometry, path, names, net_count, error)) {
    nindex_free(index);
    return NULL;
  }

  index->found = allocate(net_count, sizeof *index->found);
  index->is_found = allocate(net_count, sizeof *index->is_found);
  return index;
}

void nindex_free(NIndex *index) {
  geometry_free(&index->geometry);
  free(index->found);
  free(index->is_found);
  free(index);
}

size_t nindex_net_count(const NIndex *index) { return index->geometry.net_count; }

static void consider(NIndex *index, const Shape *ours, const Shape *theirs, int32_t distance) {
  if (theirs->net == ours->net || index->is_found[theirs->net]) return;
  if (!shapes_are_within(ours, theirs, distance)) return;
  index->is_found[theirs->net] = 1;
  index->found[index->found_count++] = theirs->net;
}

size_t nindex_neighbours(NIndex *index, size_t net, int32_t distance, const size_t **neighbours) {
  const Geometry *geometry = &index->geometry;
  index->found_count = 0;
  for (size_t at = geometry->first_shape[net]; at < geometry->first_shape[net + 1]; at++) {
    for (size_t other = 0; other < geometry->shape_count; other++) {
      consider(index, &geometry->shapes[at], &geometry->shapes[other], distance);
    }
  }

  for (size_t i = 0; i < index->found_count; i++) index->is_found[index->found[i]] = 0;
  *neighbours = index->found;
  return index->found_count;
}
