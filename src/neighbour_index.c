// The C side of neighbour_index.stet.
// files: nindex
// cc: -Inindex nindex/nindex.c nindex/allocate.c nindex/geometry.c nindex/shapes.c nindex/tree.c
#include <pthread.h>
#include <stdlib.h>
#include <string.h>
#include "allocate.h"
#include "nindex.h"
#include "stet.h"

struct Index {
  char *geometry;
  char **names;
  size_t net_count;
  NIndex *library;       // NULL until it's loaded.
  pthread_mutex_t lock;  // The library isn't thread-safe, and calls may come on several threads.
  size_t listed;         // How many neighbours it has listed since it was built.
};

// Lets a test stand in for the crashes on dense regions. With NINDEX_CRASH_AFTER=N, an index
// crashes as soon as it has found more than N neighbours in all.
static void crash_if_asked(size_t listed) {
  const char *limit = getenv("NINDEX_CRASH_AFTER");
  if (limit && *limit && listed > strtoull(limit, NULL, 10)) abort();
}

static char *copy_of(Text text) { return memcpy(allocate(text.size + 1, 1), text.data, text.size); }

static Index *neighbour_index_Index_new(Text geometry, TextList net_names) {
  Index *index = allocate(1, sizeof *index);
  index->geometry = copy_of(geometry);
  index->names = allocate(net_names.size, sizeof *index->names);
  index->net_count = net_names.size;
  for (size_t net = 0; net < net_names.size; net++) index->names[net] = copy_of(net_names.data[net]);
  pthread_mutex_init(&index->lock, NULL);
  return index;
}

static StetOutcome neighbour_index_Index_load(Index *self, StetOutcome ok(uint64_t result)) {
  GeometryError error;
  pthread_mutex_lock(&self->lock);
  if (!self->library) {
    self->library = nindex_load(self->geometry, (const char *const *)self->names, self->net_count, &error);
  }
  const NIndex *library = self->library;
  pthread_mutex_unlock(&self->lock);

  if (library) return ok(nindex_checksum(library));
  if (error.line) return stet_fail("line %zu: %s", error.line, error.message);
  if (error.net_name) return stet_fail("net %s: %s", error.net_name, error.message);
  return stet_fail("%s", error.message);
}

static IntList neighbour_index_Index_neighbours(Index *self, int64_t net, int64_t net_count,
                                                int64_t clearance) {
  IntList neighbours = {0};
  const size_t *found;
  pthread_mutex_lock(&self->lock);

  // Stet checks net against net_count, so that has to be the real count.
  if (!self->library || (size_t)net_count != nindex_net_count(self->library)) abort();

  size_t count = nindex_neighbours(self->library, (size_t)net, (int32_t)clearance, &found);
  self->listed += count;
  crash_if_asked(self->listed);
  for (size_t i = 0; i < count; i++) stet_push(&neighbours, (int64_t)found[i]);
  pthread_mutex_unlock(&self->lock);
  return neighbours;
}

static void neighbour_index_free_Index(Index *self) {
  pthread_mutex_destroy(&self->lock);
  if (self->library) nindex_free(self->library);
  for (size_t net = 0; net < self->net_count; net++) free(self->names[net]);
  free(self->names);
  free(self->geometry);
  free(self);
}
