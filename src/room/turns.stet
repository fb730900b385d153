// Has writes take turns, and reads too while memory is short.
part of room

// Writes take turns, so that only one holds its copies of the records at a time, and none adds to
// the journal while it's being rewritten.
pub locked port Turn = semaphore.Semaphore

// Routes call this in place of `database.read`. A large read takes about as much memory as a write.
pub inline fn read<T: Copy + Owned>(
  request: Request,
  f: pure fn(State) -> T fails error.Error allowing marks.Rows,
) -> T {
  if memory_is_short() { return in_line(Turn, () => database.read(request, f)) }
  database.read(request, f)
}

// Routes call this in place of `database.write`.
pub inline fn write(request: Request, by: any Author, change: Edit<State, Response>) -> Response {
  in_line(Turn, () => save(request, by, change))
}

inline fn save(request: Request, by: any Author, change: Edit<State, Response>) -> Response {
  is_short = memory_is_short()
  response = database.write(request, by, (state, tx) => {
    reply = change(edit state, edit tx)

    // The store keeps a reply for a day in case of a repeat, unless it's marked as secret. It only
    // turns down large ones by itself when they've already taken all the room for plans.
    if is_short and reply.bytes() is some(body) and body.size > max_kept_reply {
      tx.mark_response_secret()
    }

    reply
  })

  trim_journal()
  response
}

fn in_line<R, E>(line: port semaphore.Semaphore, work: fn() -> R fails E) -> R {
  semaphore.with_permit(line, timeout: max_wait_for_a_turn, work) catch tasks.CancelReason(_) {
    fail error.unavailable("it waited too long for its turn")
  }
}
