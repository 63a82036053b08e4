// bad_lines_test.py preloads this. It lets no block of memory grow past 100 MiB. A limit on the
// address space would do that too, but how much of that a program reserves depends on the machine.
#define _GNU_SOURCE
#include <dlfcn.h>
#include <errno.h>
#include <stdlib.h>

void *realloc(void *block, size_t size) {
  static void *(*real)(void *, size_t);
  if (!real) real = dlsym(RTLD_NEXT, "realloc");
  if (size <= 100 << 20) return real(block, size);
  errno = ENOMEM;
  return NULL;
}
