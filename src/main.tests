// These tests run the real main on a simulated network and clock.
import tasks
import server/scenarios { checkpoint, send_sigterm, udp_connect_to, write_bytes }
import ./replies/expecting { reply_to }
import ./samples { changed, link, textbook_loop }

with scenarios

fn with_server(scenario: fn()) {
  scenarios.run(main, settings: ["--listen", "127.0.0.1:8090"], scenario)
}

// Sends one datagram, and returns the reply, which is empty if none comes within a second.
fn send(client: Str, text: Str) -> Text {
  udp_connect_to(client, 8090)
  write_bytes(client, text, 1s).bytes().utf8_lossy()
}

test "a reply names the request that it answers" {
  with_server(() => {
    expect send("ann", "traverse job-17 # no stations yet\r\n").starts_with("refused job-17\n")
  })
}

test "clients that ask at once, and again, each get the answer to their own request" {
  requests: List<Text> = [link, changed(link, "270-00", "207-00"), textbook_loop, "traverse a"]
  answers = requests.map(text => reply_to(text))
  with_server(() => {
    for _ in 0..2 {
      replies =
        simulate(only: [], () => tasks.map_index(requests.size, i => send("c{i}", requests[i])))
      expect replies == answers
    }
  })
}

test "a datagram that isn't a request gets no reply" {
  with_server(() => {
    for text in [
      "\0", "traverse", "traverse a b", "traverse a/b", "refused a\n", "GET / HTTP/1.1",
    ] {
      expect send("ann", text) == ""
    }
  })
}

test "the server stops promptly when it's told to" {
  with_server(() => {
    since = checkpoint()
    send_sigterm()
    expect since.exit_codes() == [0] and checkpoint().at - since.at < 1000
  })
}
