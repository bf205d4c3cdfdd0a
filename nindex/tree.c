/* The tree is an array. The middle node of any range is that range's root, and the nodes on either
   side of it are its two subtrees. */
#include "tree.h"

#include <stdlib.h>
#include "allocate.h"

enum { LAYER, X, Y, AXES };
enum { LOW, HIGH };

typedef struct { int32_t edge[AXES][2]; } Box;

struct Node {
  Box box;    /* Around this node's shape. */
  Box bounds; /* Around every shape in its range. */
  const Shape *shape;
};

static int32_t least(int32_t a, int32_t b) { return a < b ? a : b; }
static int32_t most(int32_t a, int32_t b) { return a > b ? a : b; }

static Box box_around(const Shape *s, int32_t distance) {
  int32_t margin = distance + (s->width + 1) / 2;
  return (Box){{
    [LAYER] = {s->layer, s->layer == ALL_LAYERS ? INT32_MAX : s->layer},
    [X] = {least(s->a.x, s->b.x) - margin, most(s->a.x, s->b.x) + margin},
    [Y] = {least(s->a.y, s->b.y) - margin, most(s->a.y, s->b.y) + margin},
  }};
}

static int overlap(const Box *a, const Box *b) {
  for (int axis = 0; axis < AXES; axis++) {
    if (a->edge[axis][LOW] > b->edge[axis][HIGH] || b->edge[axis][LOW] > a->edge[axis][HIGH]) return 0;
  }
  return 1;
}

/* Reorders the nodes so that none before the middle one has a larger edge, and none after it has a
   smaller one. */
static void partition(Node *nodes, size_t count, int axis, int side) {
  ptrdiff_t first = 0, last = (ptrdiff_t)count - 1, middle = (ptrdiff_t)(count / 2);
  while (first < last) {
    int32_t pivot = nodes[first + rand() % (last - first + 1)].box.edge[axis][side];
    ptrdiff_t left = first, right = last;
    while (left <= right) {
      while (nodes[left].box.edge[axis][side] < pivot) left++;
      while (nodes[right].box.edge[axis][side] > pivot) right--;
      if (left <= right) {
        Node swapped = nodes[left];
        nodes[left++] = nodes[right];
        nodes[right--] = swapped;
      }
    }
    if (right < middle) first = left;
    if (middle < left) last = right;
  }
}

/* Splits by layer first, and then by whichever edge varies most. Splitting by edges rather than by
   centres keeps long tracks together, where they don't stretch the bounds of small pads. */
static void build(Node *nodes, size_t count) {
  if (count == 0) return;

  Box bounds;
  int best_axis = X, best_side = LOW;
  int64_t best_spread = 0;
  for (int axis = 0; axis < AXES; axis++) {
    for (int side = LOW; side <= HIGH; side++) {
      int32_t low = INT32_MAX, high = INT32_MIN;
      for (size_t i = 0; i < count; i++) {
        low = least(low, nodes[i].box.edge[axis][side]);
        high = most(high, nodes[i].box.edge[axis][side]);
      }
      bounds.edge[axis][side] = side == LOW ? low : high;

      int64_t spread = axis == LAYER && low < high ? INT64_MAX : (int64_t)high - low;
      if (spread > best_spread) { best_spread = spread; best_axis = axis; best_side = side; }
    }
  }

  size_t middle = count / 2;
  partition(nodes, count, best_axis, best_side);
  nodes[middle].bounds = bounds;
  build(nodes, middle);
  build(nodes + middle + 1, count - middle - 1);
}

Tree tree_build(const Shape *shapes, size_t count) {
  Tree tree = {allocate(count, sizeof(Node)), count};
  for (size_t i = 0; i < count; i++) {
    tree.nodes[i] = (Node){.box = box_around(&shapes[i], 0), .shape = &shapes[i]};
  }
  build(tree.nodes, count);
  return tree;
}

void tree_free(Tree *tree) { free(tree->nodes); }

static void search(const Node *nodes, size_t count, const Box *box,
                   void (*visit)(void *, const Shape *), void *context) {
  size_t middle = count / 2;
  if (count == 0 || !overlap(&nodes[middle].bounds, box)) return;
  if (overlap(&nodes[middle].box, box)) visit(context, nodes[middle].shape);
  search(nodes, middle, box, visit, context);
  search(nodes + middle + 1, count - middle - 1, box, visit, context);
}

void tree_search(const Tree *tree, const Shape *shape, int32_t distance,
                 void (*visit)(void *, const Shape *), void *context) {
  Box box = box_around(shape, distance);
  search(tree->nodes, tree->count, &box, visit, context);
}
