import server/scenarios
import ./fake_files { cifs, holding, mail_spool, nfs, no_files, together }
import ./locations { Listing, Mount }
import ./report
import ./sketches { freezes_holding, history_of, list_files, sketch }
import ./tool { ranking_in, with_tool }

// Each word has the servers of one episode, a letter for each.
fn groups_of(episodes: Str) -> Text {
  var contacts = List<Contact>()
  for episode, servers in episodes.words().list() {
    for server in servers.chars { contacts.push(Contact { episode, server: "{server}" }) }
  }

  group_episodes(episodes.words().count(), contacts).map(group => "{group}").join(" ")
}

test groups_of {
  ""               => ""
  "a b b"          => "0 1 1"
  "a b a"          => "0 1 0"
  "a b ab"         => "0 0 0"
  "a d x cd bc ab" => "0 0 2 0 0 0"
}

test "two servers that had one device number in turn are each blamed for their own freezes"
    with scenarios {
  alpha = holding(nfs(45, "/net/a", "alpha", "/data"))
  beta = holding(nfs(45, "/net/b", "beta", "/data"))
  recording = freezes_holding([(alpha, alpha), (beta, beta), (beta, beta)], mail_spool())
  with_tool(() => {
    expect ranking_in(recording) == """
      Locations that separate the victims from the healthy programs
        score  episodes  victims  healthy  location
          66%    2 of 3   4 of 4   0 of 2  folder /net/b (nfs4 beta:/data, mount 45)
          66%    2 of 3   4 of 4   0 of 2  file system on beta (nfs4, device 0:52)
          33%    1 of 3   2 of 2   0 of 1  folder /net/a (nfs4 alpha:/data, mount 45)
          33%    1 of 3   2 of 2   0 of 1  file system on alpha (nfs4, device 0:52)
      """
  })
}

test "a share's freezes are added up though another had its number in between" with scenarios {
  alpha = holding(cifs(45, "/net/a", "//alpha/docs"))
  beta = holding(cifs(48, "/net/b", "//beta/docs"))
  recording = freezes_holding([(alpha, alpha), (beta, beta), (alpha, alpha)], mail_spool())
  with_tool(() => {
    expect ranking_in(recording) == """
      Locations that separate the victims from the healthy programs
        score  episodes  victims  healthy  location
          66%    2 of 3   4 of 4   0 of 2  file system /net/a (cifs //alpha/docs, mount 45)
          33%    1 of 3   2 of 2   0 of 1  file system /net/b (cifs //beta/docs, mount 48)
      """
  })
}

test "a share's two names are added up once an episode has both" with scenarios {
  depot = holding(nfs(45, "/nas", "depot", "/data"))
  nas = holding(nfs(46, "/mnt/nas", "nas", "/data"))
  recording = freezes_holding([(depot, depot), (nas, nas), (depot, nas)], mail_spool())
  with_tool(() => {
    expect ranking_in(recording) == """
      Locations that separate the victims from the healthy programs
        score  episodes  victims  healthy  location
         100%    3 of 3   6 of 6   0 of 3  folder /nas (nfs4 depot:/data, mount 45)
         100%    3 of 3   6 of 6   0 of 3  file system on depot (nfs4, device 0:52)
      """
  })
}

test "a share that a healthy program holds under another name doesn't separate" with scenarios {
  depot = holding(nfs(45, "/nas", "depot", "/data"))
  recording = freezes_holding([(depot, depot)], holding(nfs(46, "/mnt/nas", "nas", "/data")))
  with_tool(() => {
    expect ranking_in(recording) == """
      No location separates the victims from the healthy programs.

      Locations that victims held, but that don't set them apart
        victims  healthy  location
         2 of 2   1 of 1  folder /nas (nfs4 depot:/data, mount 45)
         2 of 2   1 of 1  file system on depot (nfs4, device 0:52)
      """
  })
}

test "a folder is only left out for repeating one inside it on its own server" with scenarios {
  deep = holding(nfs(45, "/a", "alpha", "/"), "db/old/f")
  shallow = holding(nfs(45, "/b", "beta", "/"), "db/f")
  with_tool(() => {
    ranking = ranking_in(freezes_holding([(deep, deep), (shallow, shallow)], mail_spool()))
    expect ranking.contains("folder /a/db/old (") and ranking.contains("folder /b/db (")
    expect not ranking.contains("folder /a/db (")
  })
}

// Each program holds /db on the same device under any of three names, which may change between two
// freezes. Only the victim holds the other disk, and only in the first.
test "a share that everyone holds, under whatever names, never outranks what separates" {
  var history = history_of([sketch("a", "DDD.DDD.", none), sketch("b", "........", none)])
  disk = holding(Mount { ..cifs(21, "/disk", "//nas/disk"), device: "8:1" }, "db/x")
  for at in [0, 400] {
    list_files(edit history, at, 1, together([
      under_any_name(),
      if at == 0 { disk } else { no_files() },
    ]))
    list_files(edit history, at, 2, under_any_name())
  }

  (above, some(below)) = report.write(history, report.Options { min_victims: 1, top: 10 })
      .cut_text("don't set them apart")
    else panic("the share is listed")
  expect above.contains("50%    1 of 2   1 of 1   0 of 1  folder /disk/db")
  expect not above.contains("mount 45") and below.contains("mount 45")
}

fn under_any_name() -> Listing {
  name = each("aid", "pay", "web")
  holding(cifs(45, "/{name}", "//nas/{name}"), "db/x")
}
