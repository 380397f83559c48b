import ./scenes { id }

table Port {
  imu
  dvl
  gps
}

fn Port.link(self) -> Link {
  Link { protocol: :terminal, side: :outgoing, address: @name }
}

// Two processes are sampled in turn. Each may have a port open under several descriptors.
test "a terminal keeps its number for just as long as it's held" (samples: List<[List<Port>; 2]>) {
  var terminals = Terminals(), used = Set<Inode>(), latest = List.filled(2, Map<Inode, Link>())
  for sample in samples {
    for index, ports in sample {
      links = ports.map(port => port.link())
      now = terminals.follow(id(10 + index), links)
      expect now.size == Set.of(links).size and Set.of(now.values()) == Set.of(links)
      for inode, link in now {
        was_held = latest[index].values().has(link)
        expect if was_held { latest[index].get(inode) == link } else { not used.has(inode) }
        expect inode < 0
        used.add(inode)
      }

      latest[index] = now
    }
  }
}
