/* Reads a geometry file, whose format is in README.md. */
#ifndef NINDEX_GEOMETRY_H
#define NINDEX_GEOMETRY_H

#include "shapes.h"

typedef struct {
  Shape *shapes; /* Sorted by net. */
  size_t shape_count;
  size_t *first_shape; /* Net n has the shapes from first_shape[n] up to first_shape[n + 1]. */
  size_t net_count;
  uint64_t checksum; /* FNV-1a, of the file's bytes. */
} Geometry;

typedef struct {
  const char *message;
  size_t line;          /* 0 unless a line is at fault. */
  const char *net_name; /* NULL unless a net is at fault. */
} GeometryError;

/* A net's id is its position in names, which has no repeats. Returns 1, or else fills in error
   and returns 0. Call geometry_free in either case. */
int geometry_read(Geometry *geometry, const char *path, const char *const *names, size_t net_count,
                  GeometryError *error);

void geometry_free(Geometry *geometry);

#endif
