// Sends a track, a bundle or a raw recording, or the range of its bytes that the request asks for.
import error
import server/http { Request }
import ./track_file { TrackFile }

// `tag` is the file's ETag. A request that insists on another one fails with `stale`.
pub fn send(
  edit out: http.Stream,
  request: Request,
  take head: http.Response,
  file: TrackFile,
  tag: Str,
  take stale: error.Error,
) {
  claim before TrackFile.write(sent, _) {
    last Request.check_preconditions returned wanted and match wanted {
      :full => sent == file
      :partial(first, upto) =>
        0 <= first <= upto <= file.size and sent.bytes() == file.bytes()[first..upto]
      else => false
    }
  }

  current = http.Version { tag, size: file.size }
  response = head.header("etag", current.etag()).header("accept-ranges", "bytes")
  match request.check_preconditions(current) {
    :full => out.send_with(response, to => {
      to.set_length(file.size)
      file.write(chunk => to.add(chunk))
    })
    :partial(first, upto) => out.send_with(response, to => {
      to.set_range(first, upto, file.size)
      file.part(first, upto).write(chunk => to.add(chunk))
    })
    :not_modified => out.send(http.ConditionalResult.not_modified.empty_response(current))
    :precondition_failed => fail stale
    :unsatisfiable => fail http.range_error(file.size)
  }
}
