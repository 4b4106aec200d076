// The C side of links.stet. It takes only numbers, so it can't be made to name a path outside /proc.
// cc: -D_GNU_SOURCE
#include "stet.h"
#include <errno.h>
#include <fcntl.h>
#include <inttypes.h>
#include <limits.h>
#include <stdio.h>
#include <string.h>
#include <unistd.h>

#define THREAD_FOLDER "/proc/%" PRId64 "/task/%" PRId64

// Room for the longest link's name, with three numbers of 20 characters each.
enum { LINK_NAME_SIZE = 96 };

static StetOutcome fail_with_errno(int number) {
  if (number == ENOENT || number == ESRCH) {
    return fail_with_LinkError((LinkError){.kind = LinkError_gone});
  }

  Text message = stet_string(strerror(number));
  return fail_with_LinkError((LinkError){.kind = LinkError_other, .other = message});
}

static StetOutcome read_link(const char *name, StetOutcome ok(Bytes result)) {
  char target[PATH_MAX];
  ssize_t size = readlink(name, target, sizeof target);
  if (size < 0) return fail_with_errno(errno);
  if ((size_t)size == sizeof target) return fail_with_errno(ENAMETOOLONG);
  return ok(stet_bytes(target, (size_t)size));
}

static StetOutcome links_descriptor(int64_t pid, int64_t thread, int64_t number,
                                    StetOutcome ok(Bytes result)) {
  char name[LINK_NAME_SIZE];
  snprintf(name, sizeof name, THREAD_FOLDER "/fd/%" PRId64, pid, thread, number);
  return read_link(name, ok);
}

static StetOutcome links_working_folder(int64_t pid, int64_t thread, StetOutcome ok(Bytes result)) {
  char name[LINK_NAME_SIZE];
  snprintf(name, sizeof name, THREAD_FOLDER "/cwd", pid, thread);
  return read_link(name, ok);
}

static StetOutcome links_root_folder(int64_t pid, int64_t thread, StetOutcome ok(Bytes result)) {
  char name[LINK_NAME_SIZE];
  snprintf(name, sizeof name, THREAD_FOLDER "/root", pid, thread);
  return read_link(name, ok);
}

static StetOutcome links_own_program(StetOutcome ok(Bytes result)) {
  return read_link("/proc/self/exe", ok);
}

// O_TMPFILE, which makes a file, is O_DIRECTORY and one bit more.
static bool links_is_folder(int64_t flags) { return (flags & O_TMPFILE) == O_DIRECTORY; }
