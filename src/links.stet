// Reads the links in /proc that name a thread's open paths, which std has no call for. links.c
// answers the port, with readlink(2), which gives a link's text and never visits its target.

pub type LinkError = gone | other(message: Text)

pub port Links {
  descriptor(pid: Int, thread: Int, number: Int) readonly -> List<u8> fails LinkError
  working_folder(pid: Int, thread: Int) readonly -> List<u8> fails LinkError
  root_folder(pid: Int, thread: Int) readonly -> List<u8> fails LinkError

  // The link to this program's own file.
  own_program() readonly -> List<u8> fails LinkError

  // Whether a descriptor's flags say that it's a folder. Their values differ between processors.
  is_folder(flags: Int) readonly -> Bool
}
