// Keeps room in memory and on the disk for the work that's reported. This file has the policy,
// which README.md explains under "Memory and disk", and each part carries out one job.
//
// There are two limits. The server is *full* when it refuses plans, which are uploads, proposals
// and new settlements, and this module decides that. The *store's own limit* comes much later, at
// three quarters of the memory or on a full disk, and can refuse any write.
part room/turns, room/admission, room/journal

import error
import io
import runtime
import semaphore
import settings
import system
import tasks
import server/http { Request, Response }
import server/marks
import server/saved_state { Author, Edit, EditWith, Tx }
import server/slots
import ./entries { entry_count }
import ./state { State, database }

const megabyte = 1 << 20

// ## Taking turns

const max_wait_for_a_turn = 30s

// Memory is short once what's in use passes the limit divided by this, plus `base_memory`.
const shortage_divisor = 8
const base_memory = 16 * megabyte

// While memory is short, a reply of more bytes than this isn't kept for a repeat.
const max_kept_reply = 2_000

fn memory_is_short() -> Bool {
  memory_in_use() > memory_limit() / shortage_divisor + base_memory
}

// ## Admitting plans

// This many entries take about a quarter of the memory. The runtime stops large requests at three
// quarters, and a report needs five times its settlement's size.
const entries_per_megabyte = 1_000

// No plan fits once what's in use passes the limit divided by this, however few entries there are.
const no_plans_divisor = 2

// The server takes in one plan at a time for each share of this size, up to `max_plans_let_in`.
const memory_per_plan_let_in = 64 * megabyte
const max_plans_let_in = 8

// A plan that waits still holds a long call's slot, which a large report needs too. Each of up to
// four cores has a share of those, and must have some left even if all of the plans are on it.
const slots_per_plan_in_line = 5

// How many entries a plan may leave in the records. Entries are counted because the memory in use
// wavers by megabytes, so that only decides when other things, such as idempotency keys, have taken
// the room.
fn room_for_plans() -> Int {
  if memory_in_use() > memory_limit() / no_plans_divisor { return 0 }
  memory_limit() / megabyte * entries_per_megabyte
}

pub fn plans_at_once() -> Size {
  (memory_limit() / memory_per_plan_let_in).clamp(1, max_plans_let_in)
}

// ## Trimming the journal

// Records take less disk than memory, so a journal that's over this many times their size in memory
// is mostly out of date.
const max_journal_ratio = 2

// ## The store's own limit

// Lets this change use the small reserve that the store keeps past its own limit. A server that's
// only full refuses nothing but plans, so it makes no difference there.
pub inline fn allow_store_reserve(edit tx: Tx) { tx.allow_when_full() }

// ## Measuring memory

fn memory_limit() -> Int { runtime.read(:memory_limit) else system.no_limit }

// This leaves out what requests hold only while they run.
fn memory_in_use() -> Int { runtime.read(:memory_long_lived) else 0 }
