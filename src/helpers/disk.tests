// Looking at the simulated disk, and changing it behind the server's back.
import system { FakeDisk }
import server/scenarios

// Every file in the two folders that recordings are kept in, including hidden ones.
pub fn recordings_files() -> List<Text> {
  scenarios.main_host()
    .edit_disk(disk => disk.files.keys())
    .filter(path => path.contains("/checksums/") or path.contains("/recordings/"))
    .sorted()
}

// How many files have this text now, or would have it after a power cut.
//
// `scenarios.count_files_containing` says the same, but it searches the space that's held back too.
// In a simulation that takes up most of each run, and leaves it far fewer faults and orders.
pub fn count_files_with(text: Str) -> Int {
  scenarios.main_host().edit_disk(disk => {
    var after_power_cut = disk.at_snapshot()
    after_power_cut.restart(0)
    paths_with(disk, text).union(paths_with(after_power_cut, text)).size
  })
}

fn paths_with(disk: FakeDisk, text: Str) -> Set<Text> {
  Set.of(
    disk.files.keys().filter(path => path != "data/held_space" and disk.files[path].contains(text))
  )
}

// Changes a byte of a recording's file, and changes it back if it's called again.
pub fn flip_byte(recording: Str, at: Size = 0) {
  path = "data/recordings/{recording}"
  var contents = scenarios.read_file_bytes(path) else panic("there's no such file")
  contents[at] ^= 1
  scenarios.write_file(path, contents)
}

// The disk refuses every call on these paths, and on no others.
pub fn deny(paths: [Text]) {
  scenarios.main_host().edit_disk(disk => { disk.denied = copy paths })
}

pub fn leave_free(bytes: Size) {
  scenarios.main_host().edit_disk(disk => { disk.free_bytes = bytes })
}

pub fn fill_disk() { leave_free(0) }
