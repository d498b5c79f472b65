// Where the recordings' files are, each named by its recording's id. They aren't kept by
// server/attachments, since that can only send a file whole, and a track needs parts of many.
//
// A file's name is ID.part until the whole body has arrived. Its checksums are kept in another
// folder, under the same id.
//
// Each of the other modules here does one job: receiver.stet, reader.stet, removal.stet, and
// recovery.stet at a start.
import /src/state { database }

internal const part_suffix = ".part"

internal fn folder() -> Path { "{database.upload_folder().path}/recordings" }
internal fn path_of(id: Str) -> Path { "{folder()}/{id}" }
internal fn part_path_of(id: Str) -> Path { path_of(id + part_suffix) }
internal fn sums_folder() -> Path { "{database.upload_folder().path}/checksums" }
internal fn sums_path_of(id: Str) -> Path { "{sums_folder()}/{id}" }
