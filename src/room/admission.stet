// Lets plans in a few at a time, and refuses those that there's no room to keep.
part of room

// Only a few plans are let in at once, and the rest wait with their bodies unread. Otherwise they
// could fill the memory, or keep a report waiting for its turn until its time was up.
pub locked port Arrivals = semaphore.Semaphore

// A plan's route needs these, so that its handler begins before its body is read. A request that
// waited any earlier would hold one of the few slots that every request needs in order to start.
pub fn plan_options(max_body: http.PositiveSize) -> http.Options {
  http.Options { max_body, stream_body: true }
}

// Like `write`, for a plan: an upload, a proposal or a new settlement. A plan takes several times
// its body's size once it's parsed, so parsing waits for its turn too. `_body` only gives its type.
pub inline fn write_plan<P: http.Input>(
  edit out: http.Stream,
  request: Request,
  by: any Author,
  _body: http.Later<P>,
  change: EditWith<State, P, Response>,
) {
  let_in(() => {
    bytes = out.body()
    text = bytes.utf8() else fail error.bad_request("the body isn't valid UTF-8")

    // The store needs the body in the request, to tell a repeat from another use of the same key.
    whole = request.with_body(text)
    reply = in_line(Turn, () => {
      max_entries = room_for_plans()
      plan = whole.any_sent().read<P>()
      save(whole, by, (state, tx) => {
        response = change(edit state, edit tx, plan)

        // This is inside the change, so that a repeat of a plan that was saved isn't refused.
        if entry_count(state) > max_entries { fail no_room() }
        response
      })
    })

    send_now(edit out, reply)
  })
}

// A plan waits in line for its place among the arrivals, and gets 503 at once if the line is too
// long.
fn let_in(work: fn() fails error.Error) {
  capacity = http.capacity() else return work()
  max_in_line = capacity.max_long_running / slots_per_plan_in_line
  line = slots.Limit { name: "plans", max_per_key: max_in_line }
  slots.try_run(line, "", () => in_line(Arrivals, work))
    else fail error.unavailable("too many plans are waiting")
}

// `out.send` would wait for the handler to return. This keeps a plan in its place until its reply
// has gone, so that replies that nobody reads can't pile up.
fn send_now(edit out: http.Stream, take reply: Response) {
  body = reply.bytes() else return out.send(reply)
  var head = http.json(reply.status, "")
  if reply.is_repeat { head = head.as_repeat() }
  if out.start_response(head, body.size) { _ = out.write(body) }
}

fn no_room() -> error.Error {
  error.with_client_message(
    error.new(507, "the rest of the memory is kept for reports", code: "memory"),
    "there's no room for more plans until drafts are removed, or the server has more memory",
  )
}
