// Checks the built server, for what a simulation can't show: real sockets, sizes and speed.
import exec
import net
import settings
import tasks

const max_datagram_size = 65_507

fn exchange(socket: net.Socket, request: Str) -> Text {
  if Udp.write(socket, request) is not :sent { panic("the request wasn't sent") }
  var reply = List<u8>()
  received = tasks.limit_waits(20s, () => Udp.receive(socket, edit reply, max_datagram_size))
  if received is not :ok(_, _) { panic("there was no reply") }
  reply.utf8_lossy()
}

fn exchange_padded(socket: net.Socket, request: Str) -> Text {
  exchange(socket, request.pad_end(max_datagram_size, '\n'))
}

// In each of these, `what` names the reply, so that a failure says which check broke.
fn expect_start(what: Str, reply: Str, start: Str) {
  if not reply.starts_with(start) { panic("{what} should start with {start}, and is {reply}") }
}

fn expect_end(what: Str, reply: Str, end: Str) {
  if not reply.ends_with(end) {
    panic("{what} should end with {end}, and ends with {reply.last_bytes(end.size)}")
  }
}

fn expect_count(what: Str, reply: Str, part: Str, count: Int) {
  found = reply.count(part)
  if found != count {
    panic("{what} should have {count} of {part}, and has {found}")
  }
}

// A straight line of the most legs, with the longest names, from a corner of the grid.
fn longest_traverse(tolerance: Str, distance: Str, end: Str) -> Text {
  var text = "traverse longest\ntolerance {tolerance}\nbacksight 225-00-00\nforesight 45-00-00\n"
  text.add("known {name(0)} -99999999.999 -99999999.999\nknown {name(300)} {end} {end}\n")
  for at in 0..300 { text.add("station {name(at)} 180-00-01 {distance}\n") }
  text.add("station {name(300)} 180-00-00\n")
  text
}

fn name(station: Int) -> Text { station.zero_pad(20) }

// It closes, with corrections so large that its lines are long.
fn loosest_traverse() -> Text { longest_traverse("3600 1:1", "999999.999", "-99000000") }

fn last_point() -> Text { "point {name(300)} -99000000.000 -99000000.000\n" }

fn check_refusal(socket: net.Socket) {
  reply = exchange(socket, "traverse empty # with no stations\n")
  expect_start("the reply for no stations", reply, "refused empty\n")
}

fn check_padding(socket: net.Socket) {
  request = loosest_traverse()
  expect_start("the reply with no padding", exchange(socket, request), "pad longest 15698\n")

  what = "the reply with just enough padding"
  reply = exchange(socket, request.pad_end(15_698, '\n'))
  expect_start(what, reply, "closes longest\n")
  expect_end(what, reply, last_point())
  expect_start("the reply to a full datagram", exchange_padded(socket, request), reply)
}

// Each leg's line is longer with a scale.
fn check_reduced_legs_fit(socket: net.Socket) {
  what = "the reply with a scale"
  reply = exchange_padded(socket, loosest_traverse() + "scale 0.99999999\n")
  expect_count(what, reply, " reduced 999999.989\n", 300)
  expect_end(what, reply, last_point())
}

// A reply is longer still with no foresight, and every angle to confirm.
fn check_angles_to_confirm_fit(socket: net.Socket) {
  what = "the reply with no foresight"
  unchecked = loosest_traverse().replace("foresight 45-00-00\n", "").trim_suffix(" 180-00-00\n")
  reply = exchange_padded(socket, "{unchecked}\nscale 0.99999999")
  expect_count(what, reply, "\nconfirm angle ", 300)
  expect_end(what, reply, last_point())
}

fn check_fourth_decimals_are_kept(socket: net.Socket) {
  reply = exchange_padded(socket, longest_traverse("3600 1:1", "999999.9989", "-99000000.0005"))
  expect_end("the reply with four decimals", reply, " -99000000.0005 -99000000.0005\n")
}

// Every distance is a suspect here, so each is tried in full.
fn check_most_suspects(socket: net.Socket) {
  for shot in ["1000", "1024.610 102-34-56.7", "1000.0004", "1024.6104 102-34-56.7"] {
    what = "the reply for legs of {shot}"
    reply = exchange(socket, longest_traverse("3600 1:1000", shot, "-99788300"))
    expect_count(what, reply, "\nsuspects 5 of 300\n", 1)
    expect_count(what, reply, "\nalso ", 295)
  }
}

fn check_largest_miss(socket: net.Socket) {
  reply = exchange(socket, longest_traverse("0.1 1:1000000", "0.001", "99999999.999"))
  expect_start("the reply for the largest miss", reply, "fails")
}

fn main() {
  program = Env.get("PROGRAM") else panic("PROGRAM isn't set")
  port = settings.port("PORT") else panic("PORT isn't set")
  command = exec.any_program(program, ["--listen", "127.0.0.1:{port}"])
  :started(server) = exec.start(command, exec.Start { output: :pipe, error: :inherit })
    else panic("the server didn't start")
  if Exec.stream(server, :output)?.next() is none { panic("the server didn't start") }

  :ok(socket) = Udp.connect("127.0.0.1", port) else panic("there's no socket")
  check_refusal(socket)
  check_padding(socket)
  check_reduced_legs_fit(socket)
  check_angles_to_confirm_fit(socket)
  check_fourth_decimals_are_kept(socket)
  check_most_suspects(socket)
  check_largest_miss(socket)

  if exec.stop(server, :term, 10s) is not :exited(0) { panic("the server didn't stop cleanly") }
}
