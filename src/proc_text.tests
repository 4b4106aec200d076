const after_state = " 1990 1991 1421 0 -1 4194304 99 0 0 0 0 0 0 0 20 0 3 0 6371 3133440 409"
  + " 18446744073709551615 94640765362176 94640765382057 140730381204016 0 0 0 0 0 0 0 0 0 17 0 0\n"

test "a program's name can't fake its state" {
  expect parse_stat("1994 (a) D (\nb) S" + after_state) == Stat {
    name: "a) D (\nb",
    is_waiting: false,
    is_dead: false,
    is_exiting: false,
    is_main_thread: true,
    parent: 1990,
    threads: 3,
    start_time: 6371,
  }
}

test "only state D is an uninterruptible wait" {
  state = each("R", "S", "D", "T", "t", "I", "Z", "X")
  stat = parse_stat("1994 (cat) {state}{after_state}") else panic("it's well formed")
  expect stat.is_waiting == (state == "D") and stat.is_dead == (state == "Z" or state == "X")
}

expect parse_stat("") is none and parse_stat("1994 (cat) D 1 2") is none

test "a descriptor's flags are in octal" {
  expect parse_fdinfo("pos:\t426\nflags:\t0100001\nmnt_id:\t32\nino:\t99\n")
    == DescriptorInfo { flags: 0x8001, mount: 32 }
  expect parse_fdinfo("pos:\t426\nflags:\t01\n") is none
}

test "a mount may have optional fields, escapes and no source" {
  text = `45 21 0:52 /a\134040 /mnt/aid\040-\040old rw shared:7 master:1 - nfs4 depot:/share rw`
    + "\n46 21 0:53 / /run rw - tmpfs  rw\n"
  expect parse_mountinfo(text) == [
    Mount {
      id: 45,
      device: "0:52",
      root: `/a\040`,
      point: "/mnt/aid - old",
      kind: "nfs4",
      source: "depot:/share",
    },
    Mount { id: 46, device: "0:53", root: "/", point: "/run", kind: "tmpfs", source: "" },
  ]
  expect parse_mountinfo("45 21 0:52\n") is none
}

test "only a link to storage has a path" {
  expect linked_path("/srv/a b (deleted)") == "/srv/a b"
  expect linked_path(each("pipe:[7]", "anon_inode:[eventfd]", "/memfd:jit (deleted)")) is none
}

test "any name is read back" (name: List<u8>) {
  expect parse_stat(concat(["1 (", name, ") D", after_state]))?.name
    == system.decode_file_name(name)
}
