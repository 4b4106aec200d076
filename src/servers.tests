// Each word has the servers of one episode, a letter for each.
fn groups_of(episodes: Str) -> Text {
  var contacts = List<Contact>()
  for episode, servers in episodes.words().list() {
    for server in servers.chars { contacts.push(Contact { episode, server: "{server}" }) }
  }

  group_episodes(episodes.words().count(), contacts).map(group => "{group}").join(" ")
}

test groups_of {
  ""               => ""
  "a b b"          => "0 1 1"
  "a b a"          => "0 1 0"
  "a b ab"         => "0 0 0"
  "a d x cd bc ab" => "0 0 2 0 0 0"
}
