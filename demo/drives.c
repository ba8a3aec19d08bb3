// Answers the port in drives.stet.

#include <errno.h>
#include <fcntl.h>
#include <stdlib.h>
#include <string.h>
#include <sys/stat.h>
#include <unistd.h>
#include "stet.h"

struct Drive { int fd; };

// Without O_CREAT, O_EXCL takes a block device as a mount does, and fails if someone else has.
static StetOutcome drives_is_held(Text path, StetOutcome ok(bool result)) {
  int fd = open(path.data, O_RDONLY | O_EXCL | O_CLOEXEC);
  if (fd < 0) return errno == EBUSY ? ok(true) : stet_fail("%m");
  close(fd);
  return ok(false);
}

static StetOutcome drives_Drive_open(Text path, StetOutcome ok(Drive *result)) {
  struct stat found;
  if (stat(path.data, &found) != 0) return stet_fail("%m");

  // O_DIRECT leaves nothing in Linux's cache, so what's read back comes from the drive. The file
  // system that an image is on may not have it.
  int fd = open(path.data, O_WRONLY | O_EXCL | O_CLOEXEC | (S_ISBLK(found.st_mode) ? O_DIRECT : 0));
  if (fd < 0) return stet_fail("%m");

  Drive *drive = malloc(sizeof *drive);
  if (!drive) abort();
  drive->fd = fd;
  return ok(drive);
}

static StetOutcome drives_Drive_fill(Drive *self, int64_t at, int64_t size, uint8_t byte,
                                     StetOutcome ok(void)) {
  void *block;  // O_DIRECT needs it to be aligned.
  if (posix_memalign(&block, sysconf(_SC_PAGESIZE), size) != 0) return stet_fail("out of memory");
  memset(block, byte, size);
  ssize_t written = pwrite(self->fd, block, size, at);
  StetOutcome outcome = written == size ? ok()
    : written < 0 ? stet_fail("%m")
    : stet_fail("the drive stopped taking bytes at %lld", (long long)(at + written));
  free(block);
  return outcome;
}

static StetOutcome drives_Drive_sync(Drive *self, StetOutcome ok(void)) {
  return fsync(self->fd) == 0 ? ok() : stet_fail("%m");
}

static void drives_free_Drive(Drive *self) {
  close(self->fd);
  free(self);
}
