// Loaded by LD_PRELOAD, this stands between drives.c and Linux, and makes one drive misbehave.
// FAULT_DRIVE is its path. FAULT_CALL and FAULT_NUMBER choose a call on it, counting from 1.
//
// That call says "paused" on standard error, and waits until standard input is closed.

#define _GNU_SOURCE
#undef _FORTIFY_SOURCE
#include <dlfcn.h>
#include <fcntl.h>
#include <linux/fs.h>
#include <stdbool.h>
#include <stdlib.h>
#include <string.h>
#include <sys/stat.h>
#include <unistd.h>

#define REAL(function) ((__typeof__(function) *)dlsym(RTLD_NEXT, #function))

static bool is_drive(int fd) {
  struct stat file, drive;
  return fstat(fd, &file) == 0 && stat(getenv("FAULT_DRIVE"), &drive) == 0
    && file.st_dev == drive.st_dev && file.st_ino == drive.st_ino;
}

static void before(const char *call, int fd) {
  static _Atomic int count;
  if (strcmp(call, getenv("FAULT_CALL")) != 0 || !is_drive(fd)) return;
  if (++count != atoi(getenv("FAULT_NUMBER"))) return;

  char byte;
  if (write(STDERR_FILENO, "paused\n", 7) != 7 || read(STDIN_FILENO, &byte, 1) != 0) abort();
}

// The file system that an image is on may not have O_DIRECT.
int open(const char *path, int flags, ...) {
  if (flags & O_CREAT) abort();  // drives.c makes no file, so there's no mode to pass on.
  return REAL(open)(path, flags & ~O_DIRECT);
}

// An image has no sector size of its own.
int ioctl(int fd, unsigned long request, int *sector) {
  if (request != BLKSSZGET) abort();
  if (REAL(ioctl)(fd, request, sector) != 0) *sector = 512;
  return 0;
}

ssize_t pread(int fd, void *bytes, size_t size, off_t at) {
  before("read", fd);
  return REAL(pread)(fd, bytes, size, at);
}

ssize_t pwrite(int fd, const void *bytes, size_t size, off_t at) {
  before("write", fd);
  return REAL(pwrite)(fd, bytes, size, at);
}

int fsync(int fd) {
  before("sync", fd);
  return REAL(fsync)(fd);
}
