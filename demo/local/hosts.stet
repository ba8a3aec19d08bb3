// Talks to management hosts.

part of local

// The name by which checks declare this host.
pub fn name_of(peer: settings.Peer) -> ManagementHost {
  ManagementHost("{peer.host}:{peer.port.number()}")
}

fn talk_to(peer: settings.Peer, request: [u8], repeats: Size) -> List<u8> {
  connection = net.connect(peer.host, peer.port)
  for _ in 0..repeats { connection.add(request) }
  Net.shutdown(connection)

  var reply = List<u8>()
  while connection.next() is some(piece) { reply.extend(piece) }
  reply
}
