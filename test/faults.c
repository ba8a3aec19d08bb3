// Loaded by LD_PRELOAD, this stands between drives.c and Linux, and makes drives misbehave.
//
// FAULT_DRIVE   The drive's path, or several with colons between them.
// FAULT_CALL    One of open, ioctl, read, write, sync and close. A close can only be paused.
// FAULT_NUMBER  Which such call on each drive, counting from 1.
// FAULT_ERROR   The errno that it fails with. Without one, it says "paused" on standard error, and
//               waits until standard input is closed.
// FAULT_OTHER   In place of an error, an open gives this file, as if the path led there just then.
//
// Or, in place of a call:
// FAULT_BAD_AT  A read or a write that includes the sector at this offset gives an I/O error.
// FAULT_SHORT   If this is set, one that starts before that sector just stops short of it.

#define _GNU_SOURCE
#undef _FORTIFY_SOURCE
#include <dlfcn.h>
#include <errno.h>
#include <fcntl.h>
#include <linux/fs.h>
#include <stdbool.h>
#include <stdlib.h>
#include <string.h>
#include <sys/stat.h>
#include <unistd.h>

#define REAL(function) ((__typeof__(function) *)dlsym(RTLD_NEXT, #function))

#define MAX_DRIVES 256

// Its place in FAULT_DRIVE, or -1.
static int find_drive(int fd) {
  struct stat file, drive;
  if (fstat(fd, &file) != 0) return -1;
  char *rest = strdupa(getenv("FAULT_DRIVE"));
  for (int index = 0; rest; index++) {
    if (index == MAX_DRIVES) abort();
    if (stat(strsep(&rest, ":"), &drive) == 0
        && file.st_dev == drive.st_dev && file.st_ino == drive.st_ino) return index;
  }

  return -1;
}

static bool is_chosen(const char *call, int fd) {
  static _Atomic int counts[MAX_DRIVES];
  const char *chosen = getenv("FAULT_CALL");
  if (!chosen || strcmp(call, chosen) != 0) return false;
  int drive = find_drive(fd);
  return drive >= 0 && ++counts[drive] == atoi(getenv("FAULT_NUMBER"));
}

// Whether this call is to fail. If so, it sets errno.
static bool meets_fault(const char *call, int fd) {
  if (!is_chosen(call, fd)) return false;
  if (getenv("FAULT_ERROR")) {
    errno = atoi(getenv("FAULT_ERROR"));
    return true;
  }

  char byte;
  if (write(STDERR_FILENO, "paused\n", 7) != 7 || read(STDIN_FILENO, &byte, 1) != 0) abort();
  return false;
}

// The file system that an image is on may not have O_DIRECT.
int open(const char *path, int flags, ...) {
  if (flags & O_CREAT) abort();  // drives.c makes no file, so there's no mode to pass on.
  int fd = REAL(open)(path, flags & ~O_DIRECT);
  if (getenv("FAULT_OTHER") && is_chosen("open", fd)) {
    REAL(close)(fd);
    return REAL(open)(getenv("FAULT_OTHER"), flags & ~O_DIRECT);
  }

  if (getenv("FAULT_OTHER") || !meets_fault("open", fd)) return fd;
  REAL(close)(fd);
  return -1;
}

// An image has no sector size of its own.
int ioctl(int fd, unsigned long request, int *sector) {
  if (request != BLKSSZGET) return REAL(ioctl)(fd, request, sector);
  if (meets_fault("ioctl", fd)) return -1;
  if (REAL(ioctl)(fd, request, sector) != 0) *sector = 512;
  return 0;
}

// How much of a read or a write gets through. If it's to fail, this sets errno and returns -1.
static ssize_t sound_part(const char *call, int fd, ssize_t size, off_t at) {
  if (meets_fault(call, fd)) return -1;
  if (!getenv("FAULT_BAD_AT") || find_drive(fd) < 0) return size;

  off_t bad = atoll(getenv("FAULT_BAD_AT"));
  if (at + size <= bad || bad + 512 <= at) return size;
  if (at < bad && getenv("FAULT_SHORT")) return bad - at;
  errno = EIO;
  return -1;
}

ssize_t pread(int fd, void *bytes, size_t size, off_t at) {
  ssize_t part = sound_part("read", fd, size, at);
  return part < 0 ? -1 : REAL(pread)(fd, bytes, part, at);
}

ssize_t pwrite(int fd, const void *bytes, size_t size, off_t at) {
  ssize_t part = sound_part("write", fd, size, at);
  return part < 0 ? -1 : REAL(pwrite)(fd, bytes, part, at);
}

int fsync(int fd) { return meets_fault("sync", fd) ? -1 : REAL(fsync)(fd); }

int close(int fd) {
  meets_fault("close", fd);
  return REAL(close)(fd);
}
