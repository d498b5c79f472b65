// These check what held_space.stet assumes about the store.
import server/scenarios { read_file_bytes, remove_file, send_sigterm, start }
import ./helpers/disk { leave_free }
import ./helpers/example { Example }
import ./main { with_server }

with scenarios

test "the store sets aside its reserve if a start finds that much free" {
  with_server(() => {
    send_sigterm()
    for name in ["held_space", "state.room"] { remove_file("data/{name}") }
    leave_free(needed_for_reserve)
    start([])
    expect read_file_bytes("data/state.room") is some(reserve) and reserve.size >= mib
  })
}

test "the store's journal is in one of the files that are measured" {
  with_server(() => {
    _ = Example()
    for _ in 0..2 {
      journals = journal_files.filter_map(name => read_file_bytes("data/{name}"))
      expect journals.any(journal => journal.contains("Bam Bam"))
      scenarios.power_loss()
      start([])
    }
  })
}
