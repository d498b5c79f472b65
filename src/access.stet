// Who may do what. The server belongs to one studio, so everyone who has been let in shares all of
// its riddims, and a role only decides what they may do with them.
import json { Json }
import server/verbs

// Each role includes the ones before it. Accounts store the level, so don't renumber them.
pub table Role | level: Int {
  guest        | 0  // has joined, and hasn't been let in
  producer     | 1  // reads and downloads
  engineer     | 2  // uploads, and chooses takes
  manager      | 3  // gives out roles
}

pub Role is Json

pub fn Role.at_level(level: Int) -> Role {
  Role.all.first_where(role => role.level == level) else panic("only a Role's level is ever saved")
}

// A handler takes one of these as its first parameter.
pub type Producer = verbs.HasRole<Text, 1>
pub type Engineer = verbs.HasRole<Text, 2>
pub type Manager = verbs.HasRole<Text, 3>
