// Parsers for what /proc says about sockets.
import ./process { Inode, Link, Protocol }

// What an open descriptor refers to. All sockets are on one mount of their own.
pub data Descriptor {
  mount: Int,
  inode: Inode,
  master_of: Int? = none,  // The masters of all pseudo-terminals share one inode.
}

// Parses /proc/PID/fdinfo/N, which has had the inode since Linux 5.14.
pub fn parse_descriptor(text: Str) -> Descriptor? {
  Descriptor {
    mount: try labeled_number(text, "mnt_id:"),
    inode: try labeled_number(text, "ino:"),
    master_of: labeled_number(text, "tty-index:"),
  }
}

fn labeled_number(text: Str, label: Str) -> Int? {
  for line in text.lines() {
    if line.strip_prefix(label) is some(value) { return value.trim().to_int() }
  }

  none
}

// The ports that the kernel picks from, for a socket that doesn't ask for one.
pub data PickedPorts { low: Int, high: Int }

// Parses /proc/sys/net/ipv4/ip_local_port_range, which holds for IPv6 too.
pub fn parse_picked_ports(text: Str) -> PickedPorts? {
  [low, high] = text.words().list() else return none
  PickedPorts { low: try low.to_int(), high: try high.to_int() }
}

fn PickedPorts.has(self, address: Str) -> Bool {
  port_of(address).parse_digits(16) is some(number) and @low <= number <= @high
}

data InternetRow { local: Text, remote: Text, inode: Inode }

fn port_of(address: Str) -> Str { address.cut(':').1 else "" }
fn InternetRow.has_peer(self) -> Bool { port_of(@remote) != "0000" }

// This is none for the table's heading.
fn parse_internet_row(line: Str) -> InternetRow? {
  [_, local, remote, _, _, _, _, _, _, inode, ..] = line.words().list() else return none
  InternetRow { local, remote, inode: try inode.to_int() }
}

// Parses /proc/PID/net/tcp, udp, tcp6 or udp6. A UDP socket gets a port just by sending, and the
// next one for the same job gets another, so a picked port is left out of a UDP address. A TCP
// listener's is only marked, so that a steady one can be told from a passing one beside it.
pub fn parse_internet_table(
  text: Str,
  protocol: Protocol,
  picked: PickedPorts,
) -> Map<Inode, Link> {
  rows = text.lines().filter_map(line => parse_internet_row(line))
  listeners = Set.of(rows.filter(row => not row.has_peer()).map(row => copy port_of(row.local)))
  Map.of(rows, row => {
    link = if not row.has_peer() and protocol is :udp and picked.has(row.local) {
      Link { protocol, side: :listening }
    } else if not row.has_peer() {
      Link { protocol, side: :listening, address: row.local, is_picked: picked.has(row.local) }
    } else if protocol is :tcp and listeners.has(port_of(row.local)) {
      Link { protocol, side: :accepted, address: row.local }
    } else if protocol is :udp and picked.has(row.remote) {
      Link { protocol, side: :outgoing, address: row.remote.cut(':').0 }
    } else {
      Link { protocol, side: :outgoing, address: row.remote }
    }

    (row.inode, link)
  })
}

const unix_connected = "03"

// An accepted socket shows its listener's path, and a client's shows none.
fn parse_unix_row(line: Str) -> (Inode, Link)? {
  words = line.words().list()
  [_, _, _, _, _, state, inode, ..] = words else return none
  address = words[7..].join(" ")
  link = Link {
    protocol: :unix,
    side: if address.is_empty() {
      :outgoing
    } else if state == unix_connected {
      :accepted
    } else {
      :listening
    },
    address,
  }

  (try inode.to_int(), link)
}

// Parses /proc/PID/net/unix.
pub fn parse_unix_table(text: Str) -> Map<Inode, Link> {
  Map.of_pairs(text.lines().filter_map(line => parse_unix_row(line)))
}
