// Answers the port in drives.stet.

#include <errno.h>
#include <fcntl.h>
#include <linux/fs.h>
#include <linux/loop.h>
#include <stdlib.h>
#include <string.h>
#include <sys/ioctl.h>
#include <sys/mman.h>
#include <sys/stat.h>
#include <sys/sysmacros.h>
#include <unistd.h>
#include "stet.h"

struct Drive { int fd; };
struct Block { Bytes bytes; void *memory; int64_t mapped; };

static bool is_node(struct stat file, Node node) {
  if (S_ISBLK(file.st_mode)) {
    return node.kind == Node_device
      && file.st_rdev == makedev(node.device.major, node.device.minor);
  }

  return node.kind == Node_file
    && file.st_dev == (dev_t)node.file.file_system && file.st_ino == (ino_t)node.file.inode;
}

// A path can change at any moment, so only the open file can say which drive it is. If that's the
// wrong one, the error is EREMCHG.
static int open_node(Text path, Node node, int flags) {
  int fd = open(path.data, flags | O_CLOEXEC);
  if (fd < 0) return -1;

  struct stat file;
  int error = fstat(fd, &file) != 0 ? errno : is_node(file, node) ? 0 : EREMCHG;
  if (error == 0) return fd;
  close(fd);
  errno = error;
  return -1;
}

static StetOutcome fail_to_open(void) {
  return errno == EREMCHG ? stet_fail("the path now leads to another drive") : stet_fail("%m");
}

// Without O_CREAT, O_EXCL takes a block device as a mount does, and fails if someone else has.
static StetOutcome drives_is_held(Text path, Node node, StetOutcome ok(bool result)) {
  int fd = open_node(path, node, O_RDONLY | O_EXCL);
  if (fd < 0) return errno == EBUSY ? ok(true) : fail_to_open();
  close(fd);
  return ok(false);
}

// Linux gives 0 as the `device` of an ordinary file.
static Node node_of(dev_t device, dev_t file_system, ino_t inode) {
  if (device == 0) return (Node){Node_file, .file = {file_system, inode}};
  return (Node){Node_device, .device = {major(device), minor(device)}};
}

static StetOutcome drives_node_under(Text path, Node node, StetOutcome ok(Node result)) {
  int fd = open_node(path, node, O_RDONLY);
  if (fd < 0) return fail_to_open();
  struct loop_info64 loop;
  StetOutcome outcome = ioctl(fd, LOOP_GET_STATUS64, &loop) == 0
    ? ok(node_of(loop.lo_rdevice, loop.lo_device, loop.lo_inode))
    : stet_fail("%m");
  close(fd);
  return outcome;
}

static StetOutcome drives_node_at(Text path, StetOutcome ok(Node result)) {
  struct stat file;
  if (stat(path.data, &file) != 0) return stet_fail("%m");
  if (!S_ISBLK(file.st_mode) && !S_ISREG(file.st_mode)) return stet_fail("it's no drive or file");
  return ok(node_of(file.st_rdev, file.st_dev, file.st_ino));
}

// Memory that's aligned for O_DIRECT, or NULL. It's freed by munmap. Memory from posix_memalign
// isn't given back, since glibc's heaps get too broken up to reuse it.
static uint8_t *map_memory(int64_t size) {
  void *memory = mmap(NULL, size, PROT_READ | PROT_WRITE, MAP_PRIVATE | MAP_ANONYMOUS, -1, 0);
  if (memory == MAP_FAILED) return NULL;
  madvise(memory, size, MADV_HUGEPAGE);  // It's only slower if this is refused.
  return memory;
}

// O_DIRECT reads only whole sectors, so this reads those that the bytes are in.
static StetOutcome read_sectors(int fd, int64_t at, int64_t most, StetOutcome ok(Block *result)) {
  int sector;
  if (ioctl(fd, BLKSSZGET, &sector) != 0) return stet_fail("%m");
  int64_t skipped = at % sector, end = skipped + most;
  int64_t size = (end + sector - 1) / sector * sector;
  uint8_t *memory = map_memory(size);
  if (!memory) return stet_fail("out of memory");

  // A short read may be a bad spot and not the end, which the next one tells.
  int64_t filled = 0, count = 1;
  while (filled < size && count > 0) {
    count = pread(fd, memory + filled, size - filled, at - skipped + filled);
    if (count > 0) filled += count;
  }

  if (count < 0) {
    StetOutcome failure = stet_fail("%m");
    munmap(memory, size);
    return failure;
  }

  int64_t wanted = filled <= skipped ? 0 : (filled < end ? filled : end) - skipped;
  Block *block = malloc(sizeof *block);
  if (!block) abort();
  *block = (Block){{memory + skipped, wanted}, memory, size};
  return ok(block);
}

static StetOutcome drives_read(Text path, Node node, int64_t at, int64_t size,
                               StetOutcome ok(Block *result)) {
  int fd = open_node(path, node, O_RDONLY | O_DIRECT);
  if (fd < 0) return fail_to_open();
  StetOutcome outcome = read_sectors(fd, at, size, ok);
  close(fd);
  return outcome;
}

static Bytes drives_Block_part(Block *self, int64_t at, int64_t size) {
  int64_t left = (int64_t)self->bytes.size - at;
  if (left <= 0) return (Bytes){self->bytes.data, 0};
  return (Bytes){self->bytes.data + at, size < left ? size : left};
}

static void drives_free_Block(Block *self) {
  munmap(self->memory, self->mapped);
  free(self);
}

static StetOutcome drives_Drive_open(Text path, Node node, StetOutcome ok(Drive *result)) {
  // O_DIRECT leaves no backlog in Linux's cache for a cancel to wait on. The file system that an
  // image is on may not have it.
  int fd = open_node(path, node, O_WRONLY | O_EXCL | (node.kind == Node_device ? O_DIRECT : 0));
  if (fd < 0) return fail_to_open();

  Drive *drive = malloc(sizeof *drive);
  if (!drive) abort();
  drive->fd = fd;
  return ok(drive);
}

static StetOutcome drives_Drive_fill(Drive *self, int64_t at, int64_t size, uint8_t byte,
                                     StetOutcome ok(void)) {
  uint8_t *memory = map_memory(size);
  if (!memory) return stet_fail("out of memory");
  memset(memory, byte, size);
  ssize_t written = pwrite(self->fd, memory, size, at);
  StetOutcome outcome = written == size ? ok()
    : written < 0 ? stet_fail("%m")
    : stet_fail("the drive stopped taking bytes at %lld", (long long)(at + written));
  munmap(memory, size);
  return outcome;
}

static StetOutcome drives_Drive_sync(Drive *self, StetOutcome ok(void)) {
  return fsync(self->fd) == 0 ? ok() : stet_fail("%m");
}

static void drives_free_Drive(Drive *self) {
  close(self->fd);
  free(self);
}

static void drives_Drive_close(Drive *self) { drives_free_Drive(self); }
