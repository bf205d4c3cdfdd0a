/* A tree of bounding boxes, which finds the shapes that may be near another. */
#ifndef NINDEX_TREE_H
#define NINDEX_TREE_H

#include "shapes.h"

typedef struct Node Node;
typedef struct { Node *nodes; size_t count; } Tree;

/* The shapes have to outlive the tree. */
Tree tree_build(const Shape *shapes, size_t count);

void tree_free(Tree *tree);

/* Visits every shape that is within distance of this one, and some that aren't. */
void tree_search(const Tree *tree, const Shape *shape, int32_t distance,
                 void (*visit)(void *context, const Shape *candidate), void *context);

#endif
