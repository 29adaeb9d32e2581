// Which datagrams get a reply, and when that's `pad`. The tests of what a reply says are in
// replies/.
import ./replies/expecting { expect_reply, reply_to }
import ./samples { changed, lone_leg, route_north }

test "any bytes after the first line get a reply, and a reply gets none" (rest: List<u8>) {
  expect answer(concat(["traverse a\n", rest])) is some(text) and answer(text) is none
}

test "a request whose id is too long gets no reply" {
  expect answer(changed(lone_leg, "traverse t", "traverse " + "x".repeat(21))) is none
}

test "a request that's too small for its answer gets it once it's padded" {
  expect_reply("traverse a", "pad a 12")
  expect_reply("traverse a ", "pad a 12")
  expect_reply("traverse a \n", "refused a\nthe tolerance is missing")
}

test "the shortest request with an id of any size has room for its reply" {
  request = "traverse " + "x".repeat(each(1..=20))
  expect reply_to(request).size <= 3 * request.size
}

// Its lines are short, and its names are long.
fn terse_route(ratio: Int) -> Text {
  route_north(List.filled_by(41, at => at.zero_pad(20)), shot: "1", end: "42", ratio: ratio)
}

// Expects it to be told to pad to just a third of its whole reply, and returns that reply.
fn reply_once_padded(text: Str) -> Text {
  whole = reply_to(text.pad_end(max_datagram_size, '\n'))
  size = whole.size.ceil_div(3)
  expect_reply(text, "pad t {size}")
  expect_reply(text.pad_end(size - 1, '\n'), "pad t {size}")
  expect reply_to(text.pad_end(size, '\n')) == whole
  whole
}

test "the angles to confirm count toward a reply's size" {
  expect_reply(terse_route(ratio: 10_000), "closes t\n...")
  expect reply_once_padded(terse_route(ratio: 1)).count("\nconfirm angle ") == 41
}
