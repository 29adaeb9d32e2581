// Turns one datagram into its reply.
import ./reply
import ./report
import ./request

// The most that UDP carries over IPv4.
pub const max_datagram_size = 65_507

// Returns none for a datagram that isn't a request. No reply begins as a request does, so two
// servers can't be tricked into answering each other forever.
pub fn answer(datagram: [u8]) -> Text? uses nothing {
  text = datagram.utf8_lossy()
  id = try request.read_id(text)
  asked = request.read(text) catch problem { return reply.refusal(id, problem) }
  reply.verdict(id, asked, report.assess(asked.traverse))
}
