// Turns one datagram into its reply.
import ./reply
import ./report
import ./request
import ./wording

// The most that UDP carries over IPv4.
pub const max_datagram_size = 65_507

// A sender's address can be forged, so much larger replies could be used to flood a stranger. QUIC
// allows the same factor.
const max_growth = 3

// Returns none for a datagram that isn't a request. No reply begins as a request does, so two
// servers can't be tricked into answering each other forever.
pub fn answer(datagram: [u8]) -> Text? uses nothing {
  claim if result is some(sent) { sent.size <= 3 * datagram.size }
  claim (result is none) == (request.read_id(datagram.utf8_lossy()) is none)

  // A request gets its whole answer if that's allowed, and else the size at which it would be.
  claim if request.read_id(datagram.utf8_lossy()) is some(id) {
    whole = full_answer(id, datagram.utf8_lossy())
    result is some(sent)
      and if whole.size <= 3 * datagram.size {
        sent == whole
      } else {
        sent == "pad " + id + " " + signed_decimal((whole.size + 2) / 3) + "\n"
      }
  }

  text = datagram.utf8_lossy()
  id = try request.read_id(text)
  room = max_growth * datagram.size
  full = full_answer(id, text)
  if full.size <= room { return full }

  plea = reply.plea_for_padding(id, full.size.ceil_div(max_growth))
  if plea.size > room {
    panic("a plea for padding is hardly longer than a request's first line")
  }

  plea
}

fn full_answer(id: Str, text: Str) -> Text {
  claim if request.read(text) returns asked {
    result == wording.verdict(id, asked, report.assess(asked.work))
  }

  claim if request.read(text) fails _ { result.starts_with("refused {id}\n") }

  asked = request.read(text) catch problem { return reply.refusal(id, problem) }
  reply.verdict(id, asked, report.assess(asked.work))
}
