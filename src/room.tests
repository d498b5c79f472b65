import server/scenarios { anonymous, Reply }
import ./deliveries { deliver, Example, refusal }
import ./main { logged_in, sign_up, with_server }
import ./riddims { two_byte_samples }
import ./recordings

with scenarios

// Tries every route that adds something.
fn Example.additions(self) -> List<Reply> {
  replies: List<Reply> = [
    sign_up("newcomer"),
    @tubby.post("/riddims", "\{\"name\":\"Sleng Teng\",\"format\":{two_byte_samples}}"),
    @tubby.post("{@session.backing}/songs", `{"name":"Dub"}`),
    recordings.send(@tubby, @session.riddim, 0, "aabb"),
    @session.choose(@session.backing, "echo", @fix),
    @session.choose(@song, "echo", @fix),
    @session.punch_in(@bass_take, @fix),
    deliver(@tubby, @song),
  ]

  // The others log in, log out and clear out. A route that's added later has to be listed too.
  expect scenarios.served_routes().count(((method, _)) => method == "POST") == replies.size + 3
  replies
}

test "when memory is short, each addition is refused, and a repeat gets its first reply" {
  with_server(() => {
    example = Example()
    Example { tubby, song, .. } = example
    client = tubby.with_header("idempotency-key", "once")
    first = deliver(client, song)

    runtime.simulate_memory_shortage(true)
    for reply in example.additions() { expect refusal(reply) == "507 memory" }
    expect deliver(client, song).body == first.body
    expect deliver(tubby, "/songs/nothing").status() == 404
    runtime.simulate_memory_shortage(false)
    for reply in example.additions() { expect reply.status() < 300 }
  })
}
