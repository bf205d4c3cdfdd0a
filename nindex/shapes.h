/* Copper shapes, and exact distances between them. All lengths are in micrometres. */
#ifndef NINDEX_SHAPES_H
#define NINDEX_SHAPES_H

#include <stddef.h>
#include <stdint.h>

/* 100 metres. With no length or coordinate beyond this, the squares of cross products that
   shapes.c compares fit in 128 bits, and a box that's grown by two lengths fits in 32. */
#define MAX_LENGTH 100000000

/* The layer of a through-hole pad or a via. Others are numbered from 1. */
#define ALL_LAYERS 0

typedef struct { int32_t x, y; } Point;

/* Either the rectangle with lowest corner a and highest corner b, whose width is 0, or everything
   within width / 2 of the line from a to b. A round pad is a line of no length. */
typedef struct {
  size_t net;
  int32_t layer;
  int is_rect;
  Point a, b;
  int32_t width;
} Shape;

/* Whether the shapes share a layer, and the gap between their edges is at most distance. */
int shapes_are_within(const Shape *s, const Shape *t, int32_t distance);

#endif
