// Checks the built server, for what a simulation can't show: real sockets, sizes and speed.
import exec
import net
import settings
import tasks

fn exchange(socket: net.Socket, request: Str) -> Text {
  if Udp.write(socket, request) is not :sent { panic("the request wasn't sent") }
  var reply = List<u8>()
  received = tasks.limit_waits(20s, () => Udp.receive(socket, edit reply, 65_507))
  if received is not :ok(_, _) { panic("there was no reply") }
  reply.utf8_lossy()
}

fn expect_start(reply: Str, start: Str) {
  if not reply.starts_with(start) { panic("expected {start}, and got {reply}") }
}

// A straight line of the most legs, with the longest names, from a corner of the grid.
fn longest_traverse(tolerance: Str, distance: Str, end: Str) -> Text {
  var text = "traverse longest\ntolerance {tolerance}\nbacksight 225-00-00\nforesight 45-00-00\n"
  text.add("known {name(0)} -99999999.999 -99999999.999\nknown {name(300)} {end} {end}\n")
  for at in 0..300 { text.add("station {name(at)} 180-00-01 {distance}\n") }
  text.add("station {name(300)} 180-00-00\n")
  text
}

fn name(station: Int) -> Text { station.zero_pad(20) }

fn check_largest_requests(socket: net.Socket) {
  loosest = longest_traverse("3600 1:1", "999999.999", "-99000000")
  expect_start(exchange(socket, loosest), "pad longest 15698\n")
  reply = exchange(socket, loosest.pad_end(15_698, '\n'))
  expect_start(reply, "closes longest\n")
  if not reply.ends_with("point {name(300)} -99000000.000 -99000000.000\n") {
    panic("it's cut off")
  }

  expect_start(exchange(socket, loosest.pad_end(65_507, '\n')), reply)

  // Each leg's line is longer with a scale, and the reply still fits in a datagram.
  scaled = exchange(socket, (loosest + "scale 0.99999999\n").pad_end(65_507, '\n'))
  if scaled.count(" reduced 999999.989\n") != 300
      or not scaled.ends_with(" -99000000.000 -99000000.000\n") {
    panic("it's cut off")
  }

  // A reply is longer still with no foresight, and every angle to confirm.
  unchecked = loosest.replace("foresight 45-00-00\n", "").trim_suffix(" 180-00-00\n")
  warned = exchange(socket, "{unchecked}\nscale 0.99999999".pad_end(65_507, '\n'))
  if warned.count("\nconfirm angle ") != 300
      or not warned.ends_with(" -99000000.000 -99000000.000\n") {
    panic("it's cut off")
  }

  collected = longest_traverse("3600 1:1", "999999.9989", "-99000000.0005")
  if not exchange(socket, collected.pad_end(65_507, '\n'))
      .ends_with(" -99000000.0005 -99000000.0005\n") {
    panic("the known end has moved")
  }

  // Every distance is a suspect here, so each is tried in full.
  for shot in ["1000", "1024.610 102-34-56.7", "1000.0004", "1024.6104 102-34-56.7"] {
    failure = exchange(socket, longest_traverse("3600 1:1000", shot, "-99788300"))
    if not failure.contains("\nsuspects 5 of 300\n") or failure.count("\nalso ") != 295 {
      panic("expected 300 suspects, and got {failure}")
    }
  }

  expect_start(
    exchange(socket, longest_traverse("0.1 1:1000000", "0.001", "99999999.999")),
    "fails",
  )
}

fn main() {
  program = Env.get("PROGRAM") else panic("PROGRAM isn't set")
  port = settings.port("PORT") else panic("PORT isn't set")
  command = exec.any_program(program, ["--listen", "127.0.0.1:{port}"])
  :started(server) = exec.start(command, exec.Start { output: :pipe, error: :inherit })
    else panic("the server didn't start")
  if Exec.stream(server, :output)?.next() is none { panic("the server didn't start") }

  :ok(socket) = Udp.connect("127.0.0.1", port) else panic("there's no socket")
  expect_start(exchange(socket, "traverse empty # with no stations\n"), "refused empty\n")
  check_largest_requests(socket)

  if exec.stop(server, :term, 10s) is not :exited(0) { panic("the server didn't stop cleanly") }
}
