// The C side of neighbour_index.stet.
// files: nindex
// cc: -Inindex nindex/nindex.c nindex/geometry.c nindex/shapes.c nindex/tree.c
#include <pthread.h>
#include <stdlib.h>
#include <string.h>
#include "nindex.h"
#include "stet.h"

struct Index {
  NIndex *library;
  pthread_mutex_t lock;  // The library isn't thread-safe, and calls may come on several threads.
  size_t listed;         // How many neighbours it has listed since it was built.
};

// Lets a test stand in for the crashes on dense regions. With NINDEX_CRASH_AFTER=N, an index
// crashes as soon as it has found more than N neighbours in all.
static void crash_if_asked(size_t listed) {
  const char *limit = getenv("NINDEX_CRASH_AFTER");
  if (limit && *limit && listed > strtoull(limit, NULL, 10)) abort();
}

static StetOutcome neighbour_index_Index_load(Text geometry, TextList net_names,
                                              StetOutcome ok(Index *result)) {
  const char **names = stet_allocate((net_names.size + 1) * sizeof *names);
  for (size_t net = 0; net < net_names.size; net++) {
    names[net] = net_names.data[net].data;
    if (strlen(names[net]) != net_names.data[net].size) return stet_fail("a name has a zero byte");
  }

  GeometryError error;
  NIndex *library = nindex_load(geometry.data, names, net_names.size, &error);
  if (!library) {
    if (error.line) return stet_fail("line %zu: %s", error.line, error.message);
    if (error.net_name) return stet_fail("net %s: %s", error.net_name, error.message);
    return stet_fail("%s", error.message);
  }

  Index *index = allocate(1, sizeof *index);
  index->library = library;
  pthread_mutex_init(&index->lock, NULL);
  return ok(index);
}

static uint64_t neighbour_index_Index_checksum(Index *self) { return nindex_checksum(self->library); }

static IntList neighbour_index_Index_neighbours(Index *self, int64_t net, int64_t net_count,
                                                int64_t clearance) {
  // Stet checks net against net_count, so that has to be the real count.
  if ((size_t)net_count != nindex_net_count(self->library)) abort();

  IntList neighbours = {0};
  const size_t *found;
  pthread_mutex_lock(&self->lock);
  size_t count = nindex_neighbours(self->library, (size_t)net, (int32_t)clearance, &found);
  self->listed += count;
  crash_if_asked(self->listed);
  for (size_t i = 0; i < count; i++) stet_push(&neighbours, (int64_t)found[i]);
  pthread_mutex_unlock(&self->lock);
  return neighbours;
}

static void neighbour_index_free_Index(Index *self) {
  pthread_mutex_destroy(&self->lock);
  nindex_free(self->library);
  free(self);
}
