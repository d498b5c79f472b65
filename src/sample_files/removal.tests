import server/scenarios { read_file_bytes }
import /src/helpers/session { Session }
import /src/main { with_server }

with scenarios

test "a deleted recording's checksums go with it" {
  with_server(() => {
    session = Session()
    id = session.record(0, "aa")
    expect read_file_bytes("data/checksums/{id}") is not none
    expect session.engineer.delete("/recordings/{id}").status() == 204
    expect read_file_bytes("data/checksums/{id}") is none
  })
}
