#define _POSIX_C_SOURCE 200809L
#include "geometry.h"

#include <errno.h>
#include <stdio.h>
#include <stdlib.h>
#include <string.h>
#include <sys/stat.h>
#include <unistd.h>
#include "allocate.h"

#define BLANKS " \t\r\n"
#define MAX_WORDS 8
#define EMPTY_CHECKSUM 0xcbf29ce484222325u

typedef struct { const char *name; size_t net; } NamedNet;

static int by_name(const void *a, const void *b) {
  return strcmp(((const NamedNet *)a)->name, ((const NamedNet *)b)->name);
}

static int by_net(const void *a, const void *b) {
  size_t left = ((const Shape *)a)->net, right = ((const Shape *)b)->net;
  return (left > right) - (left < right);
}

/* So that a name can be found by bsearch. The caller frees the result. */
static NamedNet *sort_by_name(const char *const *names, size_t net_count) {
  NamedNet *nets = allocate(net_count, sizeof *nets);
  for (size_t net = 0; net < net_count; net++) nets[net] = (NamedNet){names[net], net};
  qsort(nets, net_count, sizeof *nets, by_name);
  return nets;
}

static int read_number(const char *word, long low, long high, int32_t *number) {
  char *end;
  long long value = strtoll(word, &end, 10);
  if (*end != '\0' || value < low || value > high) return 0;
  *number = (int32_t)value;
  return 1;
}

static int read_point(char **words, Point *point) {
  return read_number(words[0], -MAX_LENGTH, MAX_LENGTH, &point->x)
    && read_number(words[1], -MAX_LENGTH, MAX_LENGTH, &point->y);
}

static void put_in_order(int32_t *low, int32_t *high) {
  int32_t first = *low;
  if (first > *high) { *low = *high; *high = first; }
}

/* Returns NULL, or else what's wrong with the line. */
static const char *read_shape(char **words, int count, const NamedNet *nets, size_t net_count,
                              Shape *shape) {
  int is_track = count == 8 && strcmp(words[0], "track") == 0;
  int is_round = count == 6 && strcmp(words[0], "round") == 0;
  *shape = (Shape){.is_rect = count == 7 && strcmp(words[0], "rect") == 0, .layer = ALL_LAYERS};
  if (!is_track && !is_round && !shape->is_rect) {
    return "expected track NET LAYER X1 Y1 X2 Y2 WIDTH, round NET LAYER X Y DIAMETER"
           " or rect NET LAYER X1 Y1 X2 Y2, or else just end";
  }

  NamedNet wanted = {words[1], 0};
  const NamedNet *found = bsearch(&wanted, nets, net_count, sizeof *nets, by_name);
  if (!found) return "this net isn't in the net list";
  shape->net = found->net;

  if (strcmp(words[2], "all") != 0 && !read_number(words[2], 1, INT32_MAX, &shape->layer)) {
    return "a layer is a number from 1, or all";
  }
  if (!read_point(words + 3, &shape->a) || !read_point(words + (is_round ? 3 : 5), &shape->b)) {
    return "a coordinate is a whole number of micrometres, within 100 m of 0";
  }
  if (shape->is_rect) {
    put_in_order(&shape->a.x, &shape->b.x);
    put_in_order(&shape->a.y, &shape->b.y);
  } else if (!read_number(words[count - 1], 0, MAX_LENGTH, &shape->width)) {
    return "a width is a whole number of micrometres, from 0 to 100 m";
  }
  return NULL;
}

/* Returns the number of words, or MAX_WORDS + 1 if there are more. */
static int split_words(char *line, char *words[MAX_WORDS]) {
  char *rest;
  int count = 0;
  for (char *word = strtok_r(line, BLANKS, &rest); word; word = strtok_r(NULL, BLANKS, &rest)) {
    if (count == MAX_WORDS) return MAX_WORDS + 1;
    words[count++] = word;
  }
  return count;
}

static uint64_t add_to_checksum(uint64_t checksum, const char *bytes, size_t size) {
  for (size_t i = 0; i < size; i++) checksum = (checksum ^ (unsigned char)bytes[i]) * 0x100000001b3u;
  return checksum;
}

static int read_shapes(Geometry *geometry, FILE *file, const NamedNet *nets, GeometryError *error) {
  char *line = NULL, *words[MAX_WORDS];
  size_t line_room = 0, shape_room = 0, line_number = 0;
  ssize_t size;
  const char *problem = NULL;
  int has_ended = 0;
  while (!problem && (size = getline(&line, &line_room, file)) >= 0) {
    line_number++;
    geometry->checksum = add_to_checksum(geometry->checksum, line, (size_t)size);
    if (strlen(line) != (size_t)size) {
      problem = "this isn't text";
      break;
    }

    int has_byte_order_mark = line_number == 1 && strncmp(line, "\xef\xbb\xbf", 3) == 0;
    int count = split_words(line + (has_byte_order_mark ? 3 : 0), words);
    if (count == 0 || words[0][0] == '#') continue;
    if (has_ended) {
      problem = "only blank lines and comments may follow the end line";
      break;
    }
    if (count == 1 && strcmp(words[0], "end") == 0) {
      has_ended = 1;
      continue;
    }

    if (geometry->shape_count == shape_room) {
      shape_room = 2 * shape_room + 64;
      geometry->shapes = reallocate(geometry->shapes, shape_room, sizeof(Shape));
    }
    Shape *shape = &geometry->shapes[geometry->shape_count++];
    problem = read_shape(words, count, nets, geometry->net_count, shape);
  }

  int is_read = !problem && feof(file) && !ferror(file);
  if (problem) *error = (GeometryError){.message = problem, .line = line_number};
  else if (!is_read) *error = (GeometryError){.message = strerror(errno)};
  else if (!has_ended) *error = (GeometryError){.message = "this file is incomplete: it has no end line"};
  free(line);
  return is_read && has_ended;
}

/* Whether the file is as it was when it was opened, and what has been read of it still has this
   checksum. Its time shows a write ahead of the reader. Reading it again shows one that its time
   doesn't, such as a single long write that had already begun. */
static int is_unchanged(FILE *file, const struct stat *opened, uint64_t checksum) {
  char bytes[16384];
  uint64_t again = EMPTY_CHECKSUM;
  for (off_t at = 0, end = ftello(file); at < end;) {
    size_t wanted = end - at < (off_t)sizeof bytes ? (size_t)(end - at) : sizeof bytes;
    ssize_t size = pread(fileno(file), bytes, wanted, at);
    if (size <= 0) return 0;
    again = add_to_checksum(again, bytes, (size_t)size);
    at += size;
  }

  struct stat now;
  return again == checksum && fstat(fileno(file), &now) == 0 && now.st_size == opened->st_size
    && now.st_mtim.tv_sec == opened->st_mtim.tv_sec && now.st_mtim.tv_nsec == opened->st_mtim.tv_nsec;
}

/* Reads the shapes, and refuses the file if it was written to meanwhile. */
static int read_one_version(Geometry *geometry, FILE *file, const struct stat *opened,
                            const char *const *names, GeometryError *error) {
  NamedNet *nets = sort_by_name(names, geometry->net_count);
  int is_read = read_shapes(geometry, file, nets, error);
  free(nets);

  /* A mix of two versions may look malformed or incomplete, so this replaces those errors. */
  if (!ferror(file) && !is_unchanged(file, opened, geometry->checksum)) {
    *error = (GeometryError){.message = "the file changed while it was being read"};
    return 0;
  }
  return is_read;
}

/* Returns the file and fills in its status, or else fills in error and returns NULL. */
static FILE *open_regular_file(const char *path, struct stat *status, GeometryError *error) {
  /* Opening a pipe could wait for ever. The caller can't always rule one out, since the file may
     have been replaced, and /dev/stdin is a different file in each process. */
  if (stat(path, status) == 0 && !S_ISREG(status->st_mode)) {
    *error = (GeometryError){.message = "this isn't a regular file"};
    return NULL;
  }

  FILE *file = fopen(path, "r");
  if (!file || fstat(fileno(file), status) != 0) {
    *error = (GeometryError){.message = strerror(errno)};
    if (file) fclose(file);
    return NULL;
  }
  return file;
}

/* A net with no copper would never be tested, and most likely means that the export left it out. */
static int group_by_net(Geometry *geometry, const char *const *names, GeometryError *error) {
  size_t at = 0;
  qsort(geometry->shapes, geometry->shape_count, sizeof(Shape), by_net);
  for (size_t net = 0; net < geometry->net_count; net++) {
    while (at < geometry->shape_count && geometry->shapes[at].net == net) at++;
    geometry->first_shape[net + 1] = at;
    if (at == geometry->first_shape[net]) {
      *error = (GeometryError){.message = "it has no copper", .net_name = names[net]};
      return 0;
    }
  }
  return 1;
}

int geometry_read(Geometry *geometry, const char *path, const char *const *names, size_t net_count,
                  GeometryError *error) {
  *geometry = (Geometry){
    .shapes = allocate(0, sizeof(Shape)),
    .first_shape = allocate(net_count + 1, sizeof(size_t)),
    .net_count = net_count,
    .checksum = EMPTY_CHECKSUM,
  };

  struct stat opened;
  FILE *file = open_regular_file(path, &opened, error);
  if (!file) return 0;

  int is_read = read_one_version(geometry, file, &opened, names, error);
  fclose(file);
  return is_read && group_by_net(geometry, names, error);
}

void geometry_free(Geometry *geometry) {
  free(geometry->shapes);
  free(geometry->first_shape);
}
