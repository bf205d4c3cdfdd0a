/* A reach is how close two centre lines have to be. Half a width needn't be a whole number, so
   each reach is doubled, and nothing is ever rounded. */
#include "shapes.h"

static int64_t cross(Point origin, Point p, Point q) {
  return (int64_t)(p.x - origin.x) * (q.y - origin.y) - (int64_t)(p.y - origin.y) * (q.x - origin.x);
}

static int64_t dot(Point origin, Point p, Point q) {
  return (int64_t)(p.x - origin.x) * (q.x - origin.x) + (int64_t)(p.y - origin.y) * (q.y - origin.y);
}

static int point_reaches_line(Point p, Point a, Point b, int64_t twice_reach) {
  int64_t limit = twice_reach * twice_reach, along = dot(a, p, b), length_squared = dot(a, b, b);
  __int128 area = cross(a, p, b);
  if (along <= 0) return 4 * dot(a, p, p) <= limit;
  if (along >= length_squared) return 4 * dot(b, p, p) <= limit;
  return 4 * area * area <= (__int128)limit * length_squared;
}

/* Whether p and q lie strictly on opposite sides of the line through a and b. */
static int straddle(Point a, Point b, Point p, Point q) {
  return (__int128)cross(a, b, p) * cross(a, b, q) < 0;
}

/* Lines that don't cross are closest at one of the four ends. */
static int line_reaches_line(Point a, Point b, Point c, Point d, int64_t twice_reach) {
  return (straddle(a, b, c, d) && straddle(c, d, a, b))
    || point_reaches_line(a, c, d, twice_reach) || point_reaches_line(b, c, d, twice_reach)
    || point_reaches_line(c, a, b, twice_reach) || point_reaches_line(d, a, b, twice_reach);
}

static int line_reaches_rect(Point a, Point b, Point low, Point high, int64_t twice_reach) {
  Point corners[4] = {low, {high.x, low.y}, high, {low.x, high.y}};
  if (low.x <= a.x && a.x <= high.x && low.y <= a.y && a.y <= high.y) return 1;
  for (int i = 0; i < 4; i++) {
    if (line_reaches_line(a, b, corners[i], corners[(i + 1) % 4], twice_reach)) return 1;
  }
  return 0;
}

static int64_t gap(int32_t low, int32_t high, int32_t other_low, int32_t other_high) {
  if (other_low > high) return other_low - high;
  if (low > other_high) return low - other_high;
  return 0;
}

static int rect_reaches_rect(const Shape *s, const Shape *t, int64_t twice_reach) {
  int64_t dx = gap(s->a.x, s->b.x, t->a.x, t->b.x), dy = gap(s->a.y, s->b.y, t->a.y, t->b.y);
  return 4 * (dx * dx + dy * dy) <= twice_reach * twice_reach;
}

int shapes_are_within(const Shape *s, const Shape *t, int32_t distance) {
  int64_t twice_reach = 2 * (int64_t)distance + s->width + t->width;
  if (s->layer != t->layer && s->layer != ALL_LAYERS && t->layer != ALL_LAYERS) return 0;
  if (s->is_rect && t->is_rect) return rect_reaches_rect(s, t, twice_reach);
  if (s->is_rect) return line_reaches_rect(t->a, t->b, s->a, s->b, twice_reach);
  if (t->is_rect) return line_reaches_rect(s->a, s->b, t->a, t->b, twice_reach);
  return line_reaches_line(s->a, s->b, t->a, t->b, twice_reach);
}
