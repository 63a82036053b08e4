// printer_test.py preloads this. It makes standard output a printer that's buffered by lines, as a
// terminal device is, and that fails once, after FAIL_AFTER bytes. Then it works again.
#define _GNU_SOURCE
#include <errno.h>
#include <stdio.h>
#include <stdlib.h>
#include <unistd.h>

// How many more bytes it takes before it fails, or -1 once it has.
static long room;

static ssize_t print(void *unused, const char *bytes, size_t size) {
  (void)unused;
  if (room >= 0 && size > (size_t)room) {
    ssize_t taken = write(STDOUT_FILENO, bytes, (size_t)room);
    room = -1;
    errno = EAGAIN;
    return taken;
  }
  if (room >= 0) room -= (long)size;
  return write(STDOUT_FILENO, bytes, size);
}

__attribute__((constructor)) static void plug_in(void) {
  room = atol(getenv("FAIL_AFTER"));
  stdout = fopencookie(NULL, "w", (cookie_io_functions_t){.write = print});
  setvbuf(stdout, NULL, _IOLBF, 0);
}
