// Looking at the simulated disk, and changing it behind the server's back.
import server/scenarios

// Every file in the two folders that recordings are kept in, including hidden ones.
pub fn recordings_files() -> List<Text> {
  scenarios.main_host()
    .edit_disk(disk => disk.files.keys())
    .filter(path => path.contains("/checksums/") or path.contains("/recordings/"))
    .sorted()
}

// This first removes the space that's held back, since searching it would leave a simulation time
// for few runs.
pub fn count_files_with(text: Str) -> Int {
  scenarios.remove_file("data/held_space")
  scenarios.count_files_containing(text)
}

// Changes a byte of a recording's file, and changes it back if it's called again.
pub fn flip_byte(recording: Str, at: Size = 0) {
  path = "data/recordings/{recording}"
  var contents = scenarios.read_file_bytes(path) else panic("there's no such file")
  contents[at] ^= 1
  scenarios.write_file(path, contents)
}

// The disk refuses every call on these paths, and on no others.
pub fn deny(paths: [Text]) {
  scenarios.main_host().edit_disk(disk => { disk.denied = copy paths })
}

pub fn leave_free(bytes: Size) {
  scenarios.main_host().edit_disk(disk => { disk.free_bytes = bytes })
}

pub fn fill_disk() { leave_free(0) }
