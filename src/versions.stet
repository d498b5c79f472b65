// How a request insists on one version of a song, a backing or a delivery. `Arrangement.version`
// says what a version is.
import error
import server/http { Request }

// Fails if the request insists on another version.
pub fn check_version(request: Request, version: Str) {
  if request.check_preconditions(http.Version { tag: version }) is :precondition_failed {
    fail stale_version()
  }
}

pub fn stale_version() -> error.Error { error.new(412, "Its takes have changed.", code: "changed") }

// The request's conditions were tried on this version, and allow it.
pub spec fn was_allowed(version: Str) -> Bool {
  last Request.check_preconditions(_, current) returned verdict
    and current?.tag == version
    and verdict is not :precondition_failed
}
