// Answers the port in drives.stet.

#include <errno.h>
#include <fcntl.h>
#include <linux/fs.h>
#include <stdlib.h>
#include <string.h>
#include <sys/ioctl.h>
#include <sys/stat.h>
#include <unistd.h>
#include "stet.h"

struct Drive { int fd; };

// Without O_CREAT, O_EXCL takes a block device as a mount does, and fails if someone else has.
static StetOutcome drives_is_held(Text path, StetOutcome ok(bool result)) {
  int fd = open(path.data, O_RDONLY | O_EXCL | O_CLOEXEC);
  if (fd < 0) return errno == EBUSY ? ok(true) : stet_fail("%m");
  close(fd);
  return ok(false);
}

// O_DIRECT reads only whole sectors, so this reads those that the bytes are in.
static StetOutcome read_sectors(int fd, int64_t at, MutableBytes into,
                                StetOutcome ok(int64_t result)) {
  int sector;
  if (ioctl(fd, BLKSSZGET, &sector) != 0) return stet_fail("%m");
  int64_t skipped = at % sector, end = skipped + into.size;
  int64_t size = (end + sector - 1) / sector * sector;
  uint8_t *block;
  if (posix_memalign((void **)&block, sector, size) != 0) return stet_fail("out of memory");

  // A short read may be a bad spot and not the end, which the next one tells.
  int64_t filled = 0, count = 1;
  while (filled < size && count > 0) {
    count = pread(fd, block + filled, size - filled, at - skipped + filled);
    if (count > 0) filled += count;
  }

  int64_t wanted = filled <= skipped ? 0 : (filled < end ? filled : end) - skipped;
  memcpy(into.data, block + skipped, wanted);
  StetOutcome outcome = count < 0 ? stet_fail("%m") : ok(wanted);
  free(block);
  return outcome;
}

static StetOutcome drives_read(Text path, int64_t at, MutableBytes into,
                               StetOutcome ok(int64_t result)) {
  int fd = open(path.data, O_RDONLY | O_DIRECT | O_CLOEXEC);
  if (fd < 0) return stet_fail("%m");
  StetOutcome outcome = read_sectors(fd, at, into, ok);
  close(fd);
  return outcome;
}

static StetOutcome drives_Drive_open(Text path, StetOutcome ok(Drive *result)) {
  struct stat found;
  if (stat(path.data, &found) != 0) return stet_fail("%m");

  // O_DIRECT leaves no backlog in Linux's cache for a cancel to wait on. The file system that an
  // image is on may not have it.
  int fd = open(path.data, O_WRONLY | O_EXCL | O_CLOEXEC | (S_ISBLK(found.st_mode) ? O_DIRECT : 0));
  if (fd < 0) return stet_fail("%m");

  Drive *drive = malloc(sizeof *drive);
  if (!drive) abort();
  drive->fd = fd;
  return ok(drive);
}

static StetOutcome drives_Drive_fill(Drive *self, int64_t at, int64_t size, uint8_t byte,
                                     StetOutcome ok(void)) {
  void *block;  // O_DIRECT needs it to be aligned.
  if (posix_memalign(&block, sysconf(_SC_PAGESIZE), size) != 0) return stet_fail("out of memory");
  memset(block, byte, size);
  ssize_t written = pwrite(self->fd, block, size, at);
  StetOutcome outcome = written == size ? ok()
    : written < 0 ? stet_fail("%m")
    : stet_fail("the drive stopped taking bytes at %lld", (long long)(at + written));
  free(block);
  return outcome;
}

static StetOutcome drives_Drive_sync(Drive *self, StetOutcome ok(void)) {
  return fsync(self->fd) == 0 ? ok() : stet_fail("%m");
}

static void drives_free_Drive(Drive *self) {
  close(self->fd);
  free(self);
}

static void drives_Drive_close(Drive *self) { drives_free_Drive(self); }
