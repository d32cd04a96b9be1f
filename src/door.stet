// One door's servers and disks, and the network between them.
//
// Each method is one thing that can happen, and does nothing if it can't happen yet. The caller
// chooses their order, so a delay, a failed disk or a stopped server is just a call that it puts
// off or never makes. Servers have no links to each other.
import ./blocks { Plan }
import ./disk { Disk, Reply, Request }
import ./server { Decision, Server }

// The connection between one server and one disk, which carries one operation at a time.
pub type Link = idle | request(Request) | reply(Reply)

pub type Door {
  pub readonly servers: List<Server>,
  pub readonly disks: List<Disk>,
  // Indexed by server, and then by disk.
  pub readonly links: List<List<Link>>,
  // Every choice that a server has announced, even if it was wiped afterward.
  pub readonly decisions: List<Decision>,
}

// There's one server for each draft.
pub fn Door.new(drafts: [Plan], disk_count: Size) -> Door {
  server_count = drafts.size
  Door {
    servers: List.filled_by(
      server_count,
      id => Server.new(id, server_count, disk_count, drafts[id]),
    ),
    disks: List.filled(disk_count, Disk.new(server_count)),
    links: List.filled(server_count, List.filled(disk_count, Link.idle)),
    decisions: [],
  }
}

pub fn Door.start_ballot(edit self, server: Size) { @servers[server].start_ballot() }

// The server sends its next request to the disk. Returns whether it sent one.
pub fn Door.send(edit self, server: Size, disk: Size) -> ignorable Bool {
  if @links[server][disk] is not :idle { return false }
  request = @servers[server].send(disk) else return false
  @links[server][disk] = :request(request)
  true
}

// The disk carries out the server's request.
pub fn Door.perform(edit self, server: Size, disk: Size) {
  :request(request) = @links[server][disk] else return
  @links[server][disk] = :reply(@disks[disk].perform(server, request))
}

// The request or its reply is lost, and the server will only hear that the operation failed.
pub fn Door.lose(edit self, server: Size, disk: Size) {
  if @links[server][disk] is not :idle { @links[server][disk] = :reply(:failed) }
}

// The disk's reply reaches the server.
pub fn Door.deliver(edit self, server: Size, disk: Size) {
  :reply(reply) = copy @links[server][disk] else return
  @links[server][disk] = :idle
  @servers[server].receive(disk, reply)
  @advance(server)
}

fn Door.advance(edit self, server: Size) {
  if @servers[server].advance() is some(decision) { @decisions.push(decision) }
}

// The server forgets everything but its draft. What it has already sent is still on its way.
pub fn Door.wipe(edit self, server: Size) {
  @servers[server] = Server.new(server, @servers.size, @disks.size, @servers[server].draft)
}
