// Tells apart the shares that had one device number at different times.
//
// A recording can't always tell two shares from one that has two names. So episodes are only taken
// to be about the same share if they have a server in common, directly or through other episodes.
import graph { UnionFind }

// In that episode, a compared program held a mount of the device that came from that server.
pub data Contact { episode: Size, server: Text }

// No server is met both in one of these episodes and in any other.
spec fn are_cut_off(episodes: Set<Int>, contacts: [Contact]) -> Bool {
  every one in contacts {
    every other in contacts {
      if one.server == other.server { episodes.has(one.episode) == episodes.has(other.episode) }
    }
  }
}

// Gives each episode's group, which is numbered by its first episode.
pub fn group_episodes(episodes: Size, contacts: [Contact]) -> List<Size> {
  claim result.size == episodes
  claim every one in contacts {
    every other in contacts {
      if one.server == other.server and one.episode < episodes and other.episode < episodes {
        result[one.episode] == result[other.episode]
      }
    }
  }

  // No group joins episodes that nothing links.
  claim every side: Set<Int> {
    if are_cut_off(side, contacts) {
      every episode, group in result { side.has(episode) == side.has(group) }
    }
  }

  var linked = UnionFind.new(), first_met = Map<Text, Size>()
  for done, contact in contacts {
    invariant every server, episode in first_met { contacts.has(Contact { episode, server }) }
    invariant every each in contacts[..done] {
      first_met.get(each.server) is some(first)
        and linked.smallest_in_set(first) == linked.smallest_in_set(each.episode)
    }

    invariant every side: Set<Int> {
      if are_cut_off(side, contacts) {
        every episode: Size {
          side.has(episode) == side.has(linked.smallest_in_set(episode))
        }
      }
    }

    _ = linked.union(contact.episode, first_met.get_or_insert(contact.server, contact.episode))
  }

  linked.labels(episodes)
}
