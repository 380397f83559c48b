// Finds out which sockets and terminals a process holds, and remembers them between samples.
import io
import unix
import ./process { Inode, Link, Pid, ProcessId }
import ./procfs { Network }
import ./socket_text { PickedPorts }
import ./terminals { Terminals }

pub type SocketLookup {
  socket_mount: Int,
  picked_ports: PickedPorts,
  links: Map<Inode, Link> = Map(),  // The kernel's socket tables are slow to read.
  terminals: Terminals = Terminals(),
}

// Each launch has its own. `socket_mount` is what `find_socket_mount` returned.
pub fn SocketLookup.new(socket_mount: Int) -> SocketLookup {
  SocketLookup { socket_mount, picked_ports: procfs.picked_ports() }
}

// /proc doesn't name the mount that sockets are on, so this opens a pair and looks.
pub fn find_socket_mount() -> Int? {
  before = procfs.descriptors(unix.Process.pid())
  :ok(_one, _other) = Sockets.pair() else return none
  procfs.descriptors(unix.Process.pid()).first_where(each => not before.has(each))?.mount
}

// The socket tables that one sample has read. Members share them, since a read takes milliseconds.
pub type Tables = Map<Network, Map<Inode, Link>>

// This is none if the kernel hides them. `pid` is a living thread of the process.
pub fn SocketLookup.sockets_of(
  edit self,
  id: ProcessId,
  pid: Pid,
  edit tables: Tables,
) -> Map<Inode, Link>? {
  descriptors = procfs.descriptors(pid) catch io.Error { reason: :denied, .. } { return none }
  inodes = descriptors.filter(each => each.mount == @socket_mount).map(each => each.inode)
  if inodes.any(inode => not @links.has(inode)) and procfs.network(pid) is some(network) {
    links = tables.get_or_insert_by(network, () => procfs.links(pid, @picked_ports))
    for inode in inodes {
      if not @links.has(inode) and links.get(inode) is some(link) { @links[inode] = link }
    }
  }

  // A socket that isn't listed is looked up again next time, since it may yet be connected.
  unlisted = Link { protocol: :other, side: :outgoing }
  var held = Map.of(inodes, inode => (inode, @links.get(inode) else unlisted))
  ports = descriptors.filter_map(each => @terminals.link_of(pid, each))
  for inode, link in @terminals.follow(id, ports) { held[inode] = link }
  held
}

pub fn SocketLookup.forget_all_but(edit self, open: Set<Inode>, living: Set<ProcessId>) {
  @links.retain((inode, _) => open.has(inode))
  @terminals.forget_all_but(living)
}
