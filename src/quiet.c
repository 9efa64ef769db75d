// The C side of quiet.stet.
#include <dirent.h>
#include <errno.h>
#include <fcntl.h>
#include <stdlib.h>
#include <string.h>
#include <sys/stat.h>
#include <unistd.h>
#include "stet.h"

struct Handle { int fd; };

enum { QUIETLY = O_RDONLY | O_NOATIME | O_NOFOLLOW | O_NOCTTY | O_CLOEXEC };

static Handle *handle_of(int fd) {
  Handle *handle = malloc(sizeof *handle);
  if (!handle) abort();
  handle->fd = fd;
  return handle;
}

static void quiet_free_Handle(Handle *self) {
  close(self->fd);
  free(self);
}

static Refusal refusal_of(int error) {
  switch (error) {
    case ENOENT: return Refusal_missing;
    case ENOTDIR: return Refusal_not_folder;
    case EISDIR: return Refusal_is_folder;
    case ELOOP: return Refusal_link;
    case ENXIO: return Refusal_not_file;
    case EACCES: case EPERM: return Refusal_not_allowed;
    case EMFILE: case ENFILE: return Refusal_too_many;
    default: return Refusal_other;
  }
}

static StetOutcome refuse(int error) { return fail_with_Refusal(refusal_of(error)); }

static char *string_of(Bytes path) {
  char *string = stet_allocate(path.size + 1);
  if (path.size > 0) memcpy(string, path.data, path.size);
  return string;
}

// The helpers below return a descriptor, or else a negative error number.
static int checked(int fd) { return fd < 0 ? -errno : fd; }

static int error_unless_regular(const struct stat *status) {
  if (S_ISREG(status->st_mode)) return 0;
  return S_ISDIR(status->st_mode) ? EISDIR : S_ISLNK(status->st_mode) ? ELOOP : ENXIO;
}

// It looks first, because opening a pipe would wake a writer that waits there.
static int open_file(int parent, const char *name) {
  struct stat status;
  int error = fstatat(parent, name, &status, AT_SYMLINK_NOFOLLOW) ? errno : error_unless_regular(&status);
  if (error) return -error;

  int fd = checked(openat(parent, name, QUIETLY | O_NONBLOCK));
  if (fd == -EWOULDBLOCK) fd = checked(openat(parent, name, QUIETLY));  // This waits out a lease.
  if (fd < 0) return fd;

  error = fstat(fd, &status) ? errno : error_unless_regular(&status);
  if (error) close(fd);
  return error ? -error : fd;
}

static int open_folder(int parent, const char *name) {
  return checked(openat(parent, *name ? name : ".", QUIETLY | O_DIRECTORY));
}

// Goes down one name at a time, so that it follows no link, and has `open_last` open the last.
static int open_below(Handle *top, Bytes path, int open_last(int parent, const char *name)) {
  char *name = string_of(path);
  for (int parent = top->fd;;) {
    char *slash = strchr(name, '/');
    if (slash) *slash = 0;
    int fd = slash ? checked(openat(parent, name, O_PATH | O_DIRECTORY | O_NOFOLLOW | O_CLOEXEC))
                   : open_last(parent, name);
    if (parent != top->fd) close(parent);
    if (!slash || fd < 0) return fd;
    parent = fd;
    name = slash + 1;
  }
}

static StetOutcome quiet_open_top(Text grant, Bytes path, StetOutcome ok(Handle *result)) {
  int fd = open(string_of(path), O_PATH | O_DIRECTORY | O_CLOEXEC);
  return fd < 0 ? refuse(errno) : ok(handle_of(fd));
}

static StetOutcome quiet_list(Handle *top, Bytes path, StetOutcome ok(BytesList result)) {
  int fd = open_below(top, path, open_folder);
  if (fd < 0) return refuse(-fd);
  DIR *folder = fdopendir(fd);
  if (!folder) abort();

  BytesList names = {0};
  for (struct dirent *entry; errno = 0, entry = readdir(folder);) {
    const char *name = entry->d_name;
    if (strcmp(name, ".") && strcmp(name, "..")) stet_push(&names, stet_bytes(name, strlen(name)));
  }

  int error = errno;
  closedir(folder);
  return error ? refuse(error) : ok(names);
}

static StetOutcome quiet_open(Handle *top, Bytes path, StetOutcome ok(Handle *result)) {
  int fd = open_below(top, path, open_file);
  return fd < 0 ? refuse(-fd) : ok(handle_of(fd));
}

static StetOutcome quiet_stamp(Handle *file, StetOutcome ok(Stamp result)) {
  struct stat status;
  if (fstat(file->fd, &status)) return refuse(errno);
  return ok((Stamp){
    .inode = {.device = status.st_dev, .number = status.st_ino},
    .links = status.st_nlink,
    .size = status.st_size,
    .modified = {.seconds = status.st_mtim.tv_sec, .nanos = status.st_mtim.tv_nsec},
    .changed = {.seconds = status.st_ctim.tv_sec, .nanos = status.st_ctim.tv_nsec},
  });
}

static StetOutcome quiet_read(Handle *file, int64_t at, int64_t max_bytes, StetOutcome ok(Bytes result)) {
  struct stat status;
  if (fstat(file->fd, &status)) return refuse(errno);
  int64_t left = status.st_size > at ? status.st_size - at : 0;
  size_t wanted = left < max_bytes ? left : max_bytes, size = 0;

  uint8_t *bytes = stet_allocate(wanted);
  while (size < wanted) {
    ssize_t count = pread(file->fd, bytes + size, wanted - size, at + size);
    if (count == 0) break;  // It has just been cut short.
    if (count > 0) size += count;
    else if (errno != EINTR) return refuse(errno);
  }

  return ok((Bytes){bytes, size});
}
