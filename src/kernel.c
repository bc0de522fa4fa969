// The C side of kernel.stet.
// cc: -D_GNU_SOURCE
#include "stet.h"
#include <errno.h>
#include <fcntl.h>
#include <limits.h>
#include <linux/kcmp.h>
#include <linux/magic.h>
#include <linux/netlink.h>
#include <linux/rtnetlink.h>
#include <linux/sock_diag.h>
#include <linux/unix_diag.h>
#include <stdio.h>
#include <string.h>
#include <sys/socket.h>
#include <sys/stat.h>
#include <sys/statfs.h>
#include <sys/syscall.h>
#include <sys/sysmacros.h>
#include <unistd.h>

// Uses cached attributes, so that a file on a dead network mount doesn't hang us.
static bool get_status(int from, const char *path, struct statx *status) {
  int flags = AT_EMPTY_PATH | AT_SYMLINK_NOFOLLOW | AT_STATX_DONT_SYNC;
  return statx(from, path, flags, STATX_TYPE | STATX_INO | STATX_MNT_ID, status) == 0;
}

static uint64_t device_of(const struct statx *status) {
  return makedev(status->stx_dev_major, status->stx_dev_minor);
}

static bool is_deleted(const char *link, size_t size, const struct statx *file) {
  const char mark[] = " (deleted)";
  if (size < strlen(mark) || strcmp(link + size - strlen(mark), mark) != 0) return false;
  struct statx named;
  return !get_status(AT_FDCWD, link, &named) || named.stx_ino != file->stx_ino ||
         device_of(&named) != device_of(file);
}

// A ptmx makes its terminals in the devpts that it's in, or else in the folder pts beside it. Its
// path only leads there if it was opened through one of our own mounts.
static U64OrNone devpts_of(int handle, const char *link, const struct statx *ptmx) {
  const U64OrNone none = {0};
  if (!S_ISCHR(ptmx->stx_mode) || ptmx->stx_rdev_major != 5 || ptmx->stx_rdev_minor != 2) {
    return none;
  }

  struct statfs system;
  if (fstatfs(handle, &system) != 0) return none;
  if (system.f_type == DEVPTS_SUPER_MAGIC) return (U64OrNone){true, device_of(ptmx)};

  struct statx named, folder;
  const char *slash = strrchr(link, '/');
  if (!slash || !get_status(AT_FDCWD, link, &named)) return none;
  if (named.stx_mnt_id != ptmx->stx_mnt_id || device_of(&named) != device_of(ptmx)) return none;

  char path[PATH_MAX + sizeof "/pts"];
  snprintf(path, sizeof path, "%.*s/pts", (int)(slash - link), link);
  return get_status(AT_FDCWD, path, &folder) ? (U64OrNone){true, device_of(&folder)} : none;
}

// The lines that we need are the first five, and they come from a single moment.
static bool read_info(const char *process, int number, Bytes *info) {
  char path[64], text[256];
  snprintf(path, sizeof path, "%s/fdinfo/%d", process, number);
  int file = open(path, O_RDONLY | O_CLOEXEC);
  if (file < 0) return false;
  ssize_t size = read(file, text, sizeof text);
  close(file);
  if (size < 0) return false;
  *info = stet_bytes(text, size);
  return true;
}

static Answer describe(int handle, const char *process, int number) {
  const Answer failed = {.kind = Answer_failed};
  Sighting seen = {0};
  if (!read_info(process, number, &seen.info)) {
    return errno == ENOENT || errno == ESRCH ? (Answer){.kind = Answer_closed} : failed;
  }

  char path[64], link[PATH_MAX + 1];
  snprintf(path, sizeof path, "/proc/self/fd/%d", handle);
  ssize_t size = readlink(path, link, PATH_MAX);
  if (size < 0 || size == PATH_MAX) return failed;
  link[size] = 0;

  struct statx status;
  if (!get_status(handle, "", &status)) return failed;
  if (!read_info("/proc/self", handle, &seen.handle_info)) return failed;
  seen.link = stet_bytes(link, size);
  seen.is_deleted = is_deleted(link, size, &status);
  seen.mode = status.stx_mode;
  seen.device = device_of(&status);
  seen.inode = status.stx_ino;
  seen.major = status.stx_rdev_major;
  seen.minor = status.stx_rdev_minor;
  seen.devpts = devpts_of(handle, link, &status);
  return (Answer){.kind = Answer_seen, .seen = seen};
}

static Answer kernel_look(int32_t pid, int32_t number) {
  char process[32], path[64];
  snprintf(process, sizeof process, "/proc/%d", pid);
  snprintf(path, sizeof path, "%s/fd/%d", process, number);

  // O_PATH pins the file without really opening it. Any other open would count as a reader or a
  // writer of a pipe, and could wake the job or keep it from seeing the end of its input.
  int handle = open(path, O_PATH | O_CLOEXEC);
  if (handle < 0) {
    if (errno == ENOENT || errno == ESRCH) return (Answer){.kind = Answer_closed};
    return (Answer){.kind = errno == EACCES || errno == EPERM ? Answer_denied : Answer_failed};
  }

  Answer answer = describe(handle, process, number);
  close(handle);
  return answer;
}

static Order kernel_compare_openings(int32_t pid, int32_t number, int32_t other_pid,
                                     int32_t other_number) {
  long order = syscall(SYS_kcmp, (long)pid, (long)other_pid, (long)KCMP_FILE, (long)number,
                       (long)other_number);
  switch (order) {
    case 0: return Order_same;
    case 1: return Order_before;
    case 2: return Order_after;
    default: return Order_unknown;
  }
}

static Namespace kernel_mount_namespace(int32_t pid) {
  char path[64];
  snprintf(path, sizeof path, "/proc/%d/ns/mnt", pid);
  struct statx theirs, ours;
  if (statx(AT_FDCWD, path, 0, STATX_INO, &theirs) != 0) return Namespace_unknown;
  if (statx(AT_FDCWD, "/proc/self/ns/mnt", 0, STATX_INO, &ours) != 0) return Namespace_unknown;
  bool is_ours = theirs.stx_ino == ours.stx_ino && device_of(&theirs) == device_of(&ours);
  return is_ours ? Namespace_ours : Namespace_other;
}

// A socket is connected just if it has this attribute. Its state wouldn't tell, since a datagram
// socket is called established as soon as another connects to it.
static void add_if_connected(ConnectionList *found, struct nlmsghdr *message) {
  struct unix_diag_msg *about = NLMSG_DATA(message);
  int left = NLMSG_PAYLOAD(message, sizeof *about);
  for (struct rtattr *at = (void *)(about + 1); RTA_OK(at, left); at = RTA_NEXT(at, left)) {
    if (at->rta_type != UNIX_DIAG_PEER) continue;
    Connection connection = {.socket = about->udiag_ino, .peer = *(uint32_t *)RTA_DATA(at)};
    stet_push(found, connection);
  }
}

static ConnectionList read_connections(int netlink) {
  ConnectionList found = {0};
  _Alignas(struct nlmsghdr) char batch[32768];  // the most that the kernel sends at once
  for (;;) {
    ssize_t left = TEMP_FAILURE_RETRY(recv(netlink, batch, sizeof batch, 0));
    if (left <= 0) return found;
    for (struct nlmsghdr *at = (void *)batch; NLMSG_OK(at, left); at = NLMSG_NEXT(at, left)) {
      if (at->nlmsg_type != SOCK_DIAG_BY_FAMILY) return found;  // the end, or a refusal
      add_if_connected(&found, at);
    }
  }
}

// See sock_diag(7). Anyone may ask this.
static ConnectionList kernel_connections(void) {
  ConnectionList found = {0};
  int netlink = socket(AF_NETLINK, SOCK_RAW | SOCK_CLOEXEC, NETLINK_SOCK_DIAG);
  if (netlink < 0) return found;

  struct {
    struct nlmsghdr header;
    struct unix_diag_req body;
  } request = {
      .header = {.nlmsg_len = sizeof request,
                 .nlmsg_type = SOCK_DIAG_BY_FAMILY,
                 .nlmsg_flags = NLM_F_REQUEST | NLM_F_DUMP},
      .body = {.sdiag_family = AF_UNIX, .udiag_states = UINT32_MAX, .udiag_show = UDIAG_SHOW_PEER},
  };
  if (send(netlink, &request, sizeof request, 0) > 0) found = read_connections(netlink);
  close(netlink);
  return found;
}
