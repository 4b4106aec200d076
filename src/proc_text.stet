// Parses the files of /proc, whose formats are in proc(5). Each parser returns none if the text
// isn't what Linux writes.
import system
import ./locations { Mount }

pub data Stat {
  name: Text,
  is_waiting: Bool,  // uninterruptibly, which is state D
  is_dead: Bool,
  is_exiting: Bool,
  is_main_thread: Bool,
  parent: Int,
  threads: Int,
  start_time: Int,
}

const exiting_flag = 0x4  // PF_EXITING

pub fn parse_stat(text: [u8]) -> Stat? {
  // The name may itself have spaces, parentheses and line breaks in it.
  (head, some(tail)) = text.cut_last(')') else return none
  (_, some(name)) = head.cut('(') else return none

  // proc(5) calls the first of these field 3.
  fields = tail.words().list()
  [state] = try fields.first() else return none
  flags = try fields.get(9 - 3)?.to_int()
  exit_signal = try fields.get(38 - 3)?.to_int()
  Stat {
    name: system.decode_file_name(name),
    is_waiting: state == 'D',
    is_dead: state is 'Z' | 'X',
    is_exiting: (flags & exiting_flag) != 0,
    is_main_thread: exit_signal >= 0,
    parent: try fields.get(4 - 3)?.to_int(),
    threads: try fields.get(20 - 3)?.to_int(),
    start_time: try fields.get(22 - 3)?.to_int(),
  }
}

pub data DescriptorInfo { flags: Int, mount: Int }

pub fn parse_fdinfo(text: [u8]) -> DescriptorInfo? {
  DescriptorInfo {
    flags: try labeled_number(text, "flags:", radix: 8),
    mount: try labeled_number(text, "mnt_id:", radix: 10),
  }
}

fn labeled_number(text: [u8], label: Str, radix: Int) -> Int? {
  for line in text.split('\n') {
    if line.strip_prefix(label) is some(value) {
      return Int.of(try value.trim().parse_digits(radix))
    }
  }

  none
}

pub fn parse_mountinfo(text: [u8]) -> List<Mount>? {
  var mounts = List<Mount>()
  for line in text.split('\n') {
    if not line.is_empty() { mounts.push(try parse_mount(line)) }
  }

  mounts
}

fn parse_mount(line: [u8]) -> Mount? {
  (head, some(tail)) = line.cut_bytes(" - ") else return none
  [id, _, device, root, point, ..] = head.split(' ').list() else return none
  [kind, source, ..] = tail.split(' ').list() else return none
  Mount {
    id: try id.to_int(),
    device: unescape(device),
    root: nfs_folder(kind, root, source) else unescape(root),
    point: unescape(point),
    kind: unescape(kind),
    source: unescape(source),
  }
}

// NFS gives "/" as the root of every mount, though mounts of one export share a device. The folder
// is in the source, as in depot:/share/aid.
fn nfs_folder(kind: [u8], root: [u8], source: [u8]) -> Text? {
  if (kind != "nfs" and kind != "nfs4") or root != "/" { return none }
  "/" + unescape(try source.cut_bytes(":/").1)
}

// The backslash has to come last, or what it leaves could be taken for another escape.
fn unescape(field: [u8]) -> Text {
  system.decode_file_name(field)
    .replace(`\040`, " ")
    .replace(`\011`, "\t")
    .replace(`\012`, "\n")
    .replace(`\043`, "#")
    .replace(`\134`, "\\")
}

// Returns the path that a link in /proc names, or none for a pipe, a socket or the like.
pub fn linked_path(target: [u8]) -> Text? {
  if not target.starts_with("/") or target.starts_with("/memfd:") { return none }
  system.decode_file_name(target.strip_suffix(" (deleted)") else target)
}
