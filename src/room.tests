import tasks
import server/scenarios { becomes_true, power_loss, Reply, send_sigterm, start }
import ./helpers/disk { fill_disk, leave_free, recordings_files }
import ./helpers/example { Example }
import ./helpers/people { logged_in, sign_up }
import ./helpers/replies { refusal }
import ./helpers/requests { deliver, send_samples, two_byte_samples }
import ./main { with_server }

with scenarios

// Tries every route that adds something.
fn Example.additions(self) -> List<Reply> {
  replies: List<Reply> = [
    sign_up("newcomer"),
    @tubby.post("/riddims", "\{\"name\":\"Sleng Teng\",\"format\":{two_byte_samples}}"),
    @tubby.post("{@session.backing}/songs", `{"name":"Dub"}`),
    send_samples(@tubby, @session.riddim, 0, "aabb"),
    @session.choose(@session.backing, "echo", @fix),
    @session.choose(@song, "echo", @fix),
    @session.punch_in(@bass_take, @fix),
    deliver(@tubby, @song),
  ]

  // The others log in, log out and clear out. A route that's added later has to be listed too.
  expect scenarios.served_routes().count(((method, _)) => method == "POST") == replies.size + 3
  replies
}

test "when room is short, each addition is refused, and a repeat gets its first reply" {
  with_server(() => {
    example = Example()
    Example { tubby, song, .. } = example
    client = tubby.with_header("idempotency-key", "once")
    first = deliver(client, song)

    lacking = each("memory", "full")
    if lacking == "memory" { runtime.simulate_memory_shortage(true) } else { leave_free(1 << 20) }
    for reply in example.additions() { expect refusal(reply) == "507 {lacking}" }
    expect deliver(client, song).body == first.body
    expect deliver(tubby, "/songs/nothing").status() == 404

    runtime.simulate_memory_shortage(false)
    leave_free(10 << 20)
    for reply in example.additions() { expect reply.status() < 300 }
  })
}

test "on a nearly full disk, joining and uploading get their 507 first, and other writes last" {
  with_server(() => {
    Example { tubby, session, song, vocal, vocal_take, .. } = Example()
    leave_free(1 << 20)
    expect refusal(sign_up("tubby")) == "507 full"
    for samples in ["v1v2v3v4", "RIFF....WAVE"] {
      expect refusal(send_samples(tubby, session.riddim, 1, samples)) == "507 full"
    }

    expect refusal(session.choose(song, "vocal", vocal, [("rank", 1)])) == "409 rank_taken"
    expect tubby.put("/takes/{vocal_take}/rank", `{"rank":5}`).status() == 200
  })
}

// Gives the other song this many tracks, and returns the paths of its deliveries.
fn Example.deliver_other_song(self, tracks: Size, times: Size) -> List<Text> {
  recording = @session.record(0, "o1")
  for i in 0..tracks {
    expect @session.choose(@session.song, "t{i}", recording).status() == 201
  }

  List.filled_by(times, _ => "/deliveries/{deliver(@tubby, @session.song).text_at("id")}")
}

// Each upload has a position of its own, so that none repeats another.
fn Example.upload(self, edit count: Int, size: Size) -> Reply {
  count += 1
  send_samples(@tubby, @session.riddim, count, List.filled(size, u8(1)))
}

fn was_added(reply: Reply) -> Bool {
  expect reply.status() == 201 or refusal(reply) == "507 full"
  reply.status() == 201
}

// Adds smaller and smaller things, until each is refused.
fn Example.use_up_room(self, edit count: Int) {
  for size in [96_000, 9_600] {
    while was_added(@upload(edit count, size)) {}
  }

  bass = @tubby.get("/takes/{@bass_take}").text_at("recording")
  loop {
    count += 1
    if not was_added(@session.choose(@session.song, "more{count}", bass)) { break }
  }
}

fn Example.expect_login_and_clear_out(self) {
  expect logged_in("tubby").get(@song).status() == 200
  expect @clear() == @first_vocal()
  expect not recordings_files().any(path => path.contains(@vocal) or path.contains(@fix))
  expect @hear("vocal") == "..w1w2w3w4.."
}

test "after a power cut on a full disk, one can log in, clear out and delete" {
  set_time_limit(120s)
  with_server(() => {
    example = Example()
    example.bury_vocal()
    deliveries = example.deliver_other_song(tracks: 200, times: 60)
    fill_disk()
    power_loss()
    start([])
    example.expect_login_and_clear_out()
    expect example.tubby.delete(deliveries[59]).status() == 204
  })
}

test "work after a restart can't use up the room for deleting, and uploads then resume" {
  set_time_limit(5m)
  with_server(() => {
    example = Example()
    example.bury_vocal()
    var count = 0
    spare = List.filled_by(20, _ => example.upload(edit count, 9_600_000).text_at("id"))
    fill_disk()
    is_clean = each(false, true)
    for _ in 0..if is_clean { 3 } else { 1 } {
      if is_clean { send_sigterm() } else { power_loss() }
      start([])
      example.use_up_room(edit count)
    }

    example.expect_login_and_clear_out()
    for id in spare {
      expect example.tubby.delete("/recordings/{id}").status() == 204
    }

    expect becomes_true(15m, () => example.upload(edit count, 4).status() == 201)
  })
}

type Mishap =
  | disk_fills  // by some other program
  | room_is_used_up
  | burst_of_deliveries
  | delivery_is_deleted
  | power_cut
  | crash
  | clean_restart
  | minutes_pass

fn outlast(mishaps: [Mishap]) {
  with_server(() => {
    example = Example()
    Example { tubby, session, .. } = example
    example.bury_vocal()
    var deliveries = example.deliver_other_song(tracks: 20, times: 10), count = 0
    leave_free(2_500_000)
    for mishap in mishaps {
      match mishap {
        :disk_fills => fill_disk()
        :room_is_used_up => example.use_up_room(edit count)
        :burst_of_deliveries => for reply in tasks.map_index(8, _ => deliver(tubby, session.song)) {
          if was_added(reply) { deliveries.push("/deliveries/{reply.text_at("id")}") }
        }
        :delivery_is_deleted => expect tubby.delete(deliveries.remove(0)).status() == 204
        :power_cut => power_loss()
        :crash => scenarios.kill()
        :clean_restart => send_sigterm()
        :minutes_pass => scenarios.wait(2m)
      }

      if mishap is :power_cut | :crash | :clean_restart { start([]) }
    }

    example.expect_login_and_clear_out()
    for path in deliveries {
      expect tubby.get("{path}/tracks/t0/audio").body.starts_with("o1")
      expect tubby.delete(path).status() == 204
    }
  })
}

test "however the disk fills and the server stops, one can log in, hear and make room" (
  mishaps: [Mishap; 8],
) {
  set_time_limit(5m)
  outlast(mishaps)
}

test "that holds when the disk is filled before and after each of several restarts" {
  set_time_limit(120s)
  round: List<Mishap> = [
    :disk_fills,
    each(:power_cut, :crash, :clean_restart),
    :disk_fills,
    :delivery_is_deleted,
    :minutes_pass,
  ]

  outlast(round.repeat(5))
}

test "an upload that would take the last of the disk is refused, and leaves no file" {
  with_server(() => {
    example = Example()
    var count = 0
    files = recordings_files()
    leave_free(3_000_000)
    expect refusal(example.upload(edit count, 2_000_000)) == "507 full"
    expect recordings_files() == files
    expect example.upload(edit count, 200_000).status() == 201
  })
}

// The journal here outgrows the fixed part of what's held back.
test "what's held back keeps up with large deliveries that arrive together" {
  set_time_limit(5m)
  with_server(() => {
    example = Example()
    Example { tubby, session, .. } = example
    example.bury_vocal()
    recording = session.record(1, "o1")
    for i in 0..2_000 {
      expect session.choose(session.song, "{i}".pad_start(64, 't'), recording).status() == 201
    }

    leave_free(70_000_000)
    made = tasks.map_index(100, _ => was_added(deliver(tubby, session.song)))
    expect made.has(true) and made.has(false)
    fill_disk()
    power_loss()
    start([])
    fill_disk()
    example.expect_login_and_clear_out()
  })
}

test "whatever fails during a start on a full disk, the next one can make room" {
  with_server(() => {
    example = Example()
    example.bury_vocal()
    fill_disk()
    power_loss()
    simulate(() => start([]))
    start([])
    example.expect_login_and_clear_out()
  })
}

test "space is held back on a disk that can't reserve it" {
  with_server(() => {
    example = Example()
    example.bury_vocal()
    send_sigterm()
    for _ in 0..2 { Disk.reserve.answer_next(:failed(:unsupported)) }
    start([])
    expect scenarios.read_file_bytes("data/held_space") is some(held)
      and held.any(byte => byte != 0)
    fill_disk()
    power_loss()
    start([])
    fill_disk()
    example.expect_login_and_clear_out()
  })
}
