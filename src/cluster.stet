// All the nodes, and the messages between them. The caller decides what happens next, so a message
// can arrive late, out of order, many times or never, and each clock can run at any speed.
import ./desk { Desk }
import ./device { Device }
import ./protocol { Decree, Membership, Message, Note, Side }
import ./server { Duty, Input, Server }

pub type Cluster {
  pub readonly a: Server,
  pub readonly b: Server,
  pub readonly device: Device,
  pub readonly desk: Desk,
  // The messages in flight, by the order in which they were sent.
  pub readonly wire: Map<Size, Message> = Map(),
  pub readonly sent_count: Size = 0,
  // Every decree that a quorum has voted for. This is an onlooker's record, which no node reads.
  pub readonly committed: List<Decree> = [],
}

pub fn Cluster.new() -> Cluster {
  Cluster { a: Server.new(:a), b: Server.new(:b), device: Device.new(), desk: Desk.new() }
}

pub fn Cluster.server(self, side: Side) -> read Server {
  if side is :a { @a } else { @b }
}

pub fn Cluster.membership(self) -> Membership {
  protocol.membership_at(@committed, @committed.size)
}

pub fn Cluster.write(edit self, entry: Str) { @desk.write(entry) }

pub fn Cluster.offer_entries(edit self, to: Side) {
  if @desk.offer() is some(batch) { @send(:submit(to, batch)) }
}

pub fn Cluster.restart(edit self, side: Side) { @step_server(side, :restart) }

pub fn Cluster.perform(edit self, side: Side, duty: Duty) { @step_server(side, :duty(duty)) }

// Hands a message to its recipient. It stays on the wire until it's discarded.
pub fn Cluster.deliver(edit self, id: Size) {
  require @wire.has(id)

  message = copy @wire[id]
  match message {
    :to_peer(to, _, _) | :from_device(to, _, _) | :submit(to, _) => {
      @step_server(to, :message(message))
    }
    :to_device(from, released, note) => @step_device(from, released, note)
    :receipt(_, entry_count) => @desk.confirm(entry_count)
  }
}

pub fn Cluster.discard(edit self, id: Size) { _ = @wire.swap_remove(id) }

fn Cluster.step_server(edit self, side: Side, input: Input) {
  edit server = if side is :a { @a } else { @b }
  output = server.react(input)
  if server.disk.log.get(@committed.size) is some(decree) { @committed.push(decree) }
  if output is some(message) { @send(message) }
}

fn Cluster.step_device(edit self, from: Side, released: Size, note: Note) {
  answer = @device.receive(released, note)
  if @device.vote(@committed.size) is some(decree) { @committed.push(decree) }
  @send(:from_device(from, @device.forgotten, answer))
}

fn Cluster.send(edit self, take message: Message) {
  @wire[@sent_count] = message
  @sent_count += 1
}
