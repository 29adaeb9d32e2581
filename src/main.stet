// survey --listen HOST:PORT
//
// A UDP server that checks survey traverses. Each datagram is a whole request, and gets one
// datagram back. Nothing is kept in between, so a client that hears nothing just sends it again.

import cli
import cores
import io
import net
import serving
import tasks
import ./protocol

// Beyond this, datagrams wait in the socket's buffer, and are lost once that's full.
const max_requests_at_once = 64

// Nothing goes out but replies.
claim never uses Udp.reply except [handle_datagram]
claim never uses Udp.write
claim never uses Udp.send

data Datagram { sender: net.Peer, bytes: List<u8> }

fn next_datagram(socket: net.Socket) -> tasks.Next<Datagram> {
  var bytes = List<u8>()
  match Udp.receive(socket, edit bytes, protocol.max_datagram_size) {
    :ok(_, sender) => :ok(Datagram { sender, bytes })
    :refused | :timed_out => :not_yet
    :closed | :canceled | :malformed => :done
  }
}

// A reply that isn't made or sent is like any lost datagram, and the client asks again.
fn handle_datagram(socket: net.Socket, datagram: Datagram) {
  claim before Udp.reply(_, _, sent) { sent.size <= 3 * datagram.bytes.size }
  claim Udp.reply.calls.size <= 1

  // The sender gets the answer to its own request, and nobody else gets anything.
  claim before Udp.reply(_, peer, sent) {
    peer == datagram.sender and protocol.answer(datagram.bytes) is some(text) and sent == text
  }

  answer = cores.compute(() => protocol.answer(datagram.bytes)) else return
  reply = answer else return
  _ = Udp.reply(socket, datagram.sender, reply)
}

// Returns true if it was canceled, and false if the socket failed.
fn serve(socket: net.Socket) -> Bool {
  tasks.workers<Datagram>(
    max_tasks: max_requests_at_once,
    limits: tasks.request_limits,
    () => next_datagram(socket),
    datagram => handle_datagram(socket, datagram),
  )
  tasks.is_canceled()
}

data Options is cli.Cli {
  listen: net.Address,  // where field computers send their traverses
}

fn main() -> u8 {
  Options { listen: address } = cli.read<Options>("survey") catch e { return cli.report(e) }
  _serving = serving.begin()
  socket = net.listen_udp(address.host, address.port) catch e { return io.report(1, "survey: {e}") }
  port = LocalPort.of_socket(socket) else panic("an open UDP socket has a port")
  Console.line("listening on {address.line_with_port(port)}")
  was_told_to_stop = tasks.cancel_when(() => serve(socket), () => { _ = Signal.wait_for_term() })
  if was_told_to_stop { 0 } else { io.report(1, "survey: the socket failed") }
}
