// Finds the terminals among a process's descriptors, and follows each from one sample to the next.
import ./devfs
import ./process { Inode, Link, Pid, ProcessId, Side }
import ./procfs
import ./socket_text { Descriptor }
import ./terminal_text { Mount }

pub type Terminals {
  mounts: Map<Int, Mount> = Map(),
  paths: Map<(Int, Inode), Text?> = Map(),  // This is none for a device that isn't a terminal.
  held: Map<ProcessId, Map<Link, Inode>> = Map(),
  openings: Size = 0,
}

pub fn Terminals.new() -> Terminals { Terminals {} }

// This is none for anything but a terminal. `thread` is a living thread of the descriptor's owner.
pub fn Terminals.link_of(edit self, thread: Pid, descriptor: Descriptor) -> Link? {
  if descriptor.master_of is some(number) { return pseudo_terminal(:listening, number) }
  if not @mounts.has(descriptor.mount) {
    @mounts[descriptor.mount] = try procfs.mount(thread, descriptor.mount)
  }

  match @mounts[descriptor.mount] {
    // The first two inodes are those of the folder and of ptmx.
    :pseudo_terminals => pseudo_terminal(:outgoing, try Size.of(descriptor.inode - 3))
    :devices(device) => {
      path = @paths.get_or_insert_by((device, descriptor.inode), () => {
        devfs.terminal_path(device, descriptor.inode, procfs.terminal_drivers())
      })

      Link { protocol: :terminal, side: :outgoing, address: try path }
    }
    :other => none
  }
}

fn pseudo_terminal(side: Side, number: Int) -> Link {
  Link { protocol: :terminal, side, address: "pts:{number}", is_picked: true }
}

// Takes the terminals that a process has in a new sample. A terminal keeps its inode when it's
// reopened, as a socket doesn't, so each opening gets a made-up one. Those are negative.
pub fn Terminals.follow(edit self, id: ProcessId, links: [Link]) -> Map<Inode, Link> {
  before = @held.swap_remove(id) else Map()
  var now = Map<Link, Inode>()
  for link in Set.of(links) {
    if not before.has(link) { @openings += 1 }
    now[link] = before.get(link) else -@openings
  }

  found = Map.of_pairs(now.map((link, inode) => (inode, link)))
  if not now.is_empty() { @held[id] = now }
  found
}

pub fn Terminals.forget_all_but(edit self, living: Set<ProcessId>) {
  @held.retain((id, _) => living.has(id))
}
