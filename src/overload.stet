// What a caller is told when the server is too busy for a request that has nothing wrong with it.
// The server library gives some of those a 4xx, which tells a machine not to try again.
import error
import server/http { Request, Response }

// How long a caller may be silent in the middle of a body.
pub const max_silence = 60s

fn busy() -> error.Error {
  error.with_client_message(error.unavailable(), "the server is busy, so send this again")
}

// Makes the response for any failure. No body that a route allows needs more memory or CPU time
// than a request may have, so one that's stopped for those was crowded out by others.
pub fn error_response(request: Request, failure: error.Error) -> Response {
  is_crowded_out = failure.status < 500 and failure.server_kind() is :over_memory | :over_cpu
  http.coded_errors(request, if is_crowded_out { busy() } else { failure })
}

// Reads a body as it arrives. A full server cuts its slowest callers off early, with the same error
// as for one who fell silent.
pub fn next_chunk(edit out: http.Stream, request: Request) -> List<u8>? {
  began = Clock.monotonic()
  out.next_chunk(request) catch e {
    is_cut_off_early = e.cause is :timed_out and Clock.monotonic() - began < max_silence
    fail if is_cut_off_early { busy() } else { e }
  }
}
