// Counts the memory that the library has allocated, and the most that it has had at once.
#include <malloc.h>
#include <stdatomic.h>
#include <stdlib.h>
#include "repaint.h"

static atomic_size_t bytes_in_use, most_bytes;

static void *counted(void *block) {
  size_t size = malloc_usable_size(block), now = bytes_in_use += size, most = most_bytes;
  while (most < now && !atomic_compare_exchange_weak(&most_bytes, &most, now)) {}
  return block;
}

static void *forgotten(void *block) {
  bytes_in_use -= malloc_usable_size(block);
  return block;
}

static void *allocate(size_t size) { return counted(malloc(size)); }
static void *allocate_zeros(size_t size) { return counted(calloc(size, 1)); }
static void *resize(void *block, size_t size) { return counted(realloc(forgotten(block), size)); }
static void release(void *block) { free(forgotten(block)); }

static void count_memory(void) {
  static const repaint_Allocator allocator = {allocate, allocate_zeros, resize, release};
  repaint_use_allocator(&allocator);
}
