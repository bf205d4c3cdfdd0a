#include "nindex.h"

#include <stdlib.h>
#include "allocate.h"
#include "tree.h"

struct NIndex {
  Geometry geometry;
  Tree tree;
  size_t *found; /* The neighbours that the current search has found. */
  size_t found_count;
  unsigned char *is_found; /* By net. All 0 between searches. */
};

NIndex *nindex_load(const char *path, const char *const *names, size_t net_count,
                    GeometryError *error) {
  NIndex *index = allocate(1, sizeof *index);
  if (!geometry_read(&index->geometry, path, names, net_count, error)) {
    nindex_free(index);
    return NULL;
  }

  index->tree = tree_build(index->geometry.shapes, index->geometry.shape_count);
  index->found = allocate(net_count, sizeof *index->found);
  index->is_found = allocate(net_count, sizeof *index->is_found);
  return index;
}

void nindex_free(NIndex *index) {
  tree_free(&index->tree);
  geometry_free(&index->geometry);
  free(index->found);
  free(index->is_found);
  free(index);
}

size_t nindex_net_count(const NIndex *index) { return index->geometry.net_count; }

uint64_t nindex_checksum(const NIndex *index) { return index->geometry.checksum; }

typedef struct { NIndex *index; const Shape *ours; int32_t distance; } Search;

static void consider(void *context, const Shape *theirs) {
  const Search *search = context;
  NIndex *index = search->index;
  if (theirs->net == search->ours->net || index->is_found[theirs->net]) return;
  if (!shapes_are_within(search->ours, theirs, search->distance)) return;
  index->is_found[theirs->net] = 1;
  index->found[index->found_count++] = theirs->net;
}

size_t nindex_neighbours(NIndex *index, size_t net, int32_t distance, const size_t **neighbours) {
  const Geometry *geometry = &index->geometry;
  index->found_count = 0;
  for (size_t at = geometry->first_shape[net]; at < geometry->first_shape[net + 1]; at++) {
    Search search = {index, &geometry->shapes[at], distance};
    tree_search(&index->tree, search.ours, distance, consider, &search);
  }

  for (size_t i = 0; i < index->found_count; i++) index->is_found[index->found[i]] = 0;
  *neighbours = index->found;
  return index->found_count;
}
