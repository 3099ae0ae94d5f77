// The server library logs who attempts each write, and this adds which record it was for.
import server/http { Request }
import server/saved_state { Tx }

// Call this in a write whose path has an id. The line is only logged once the write is saved, since
// until then `id` may be anything that the caller sent, such as a token.
pub fn log_record(edit tx: Tx, request: Request, id: Str) {
  tx.log_after_commit("audit: done {request.audit_id()} on {id}")
}
