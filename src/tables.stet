// An update as its file holds it: each distinct payload once, and segments that refer to them by
// number.
must only panic explicitly

import ./board { Board }
import ./segment { Payload, Segment, are_in_order }
import ./span { Address }
import ./target { Target }
import ./update { Update }

pub data Row { address: Address, payload_number: Size }
pub data Entry { board: Board, rows: List<Row> }
pub data Tables { entries: List<Entry>, payloads: List<Payload> }

pub table Flaw    | message: Str {
  missing_payload | "a segment names a payload that isn't there"
  bad_segment     | "a segment is empty or runs past the last address"
  out_of_order    | "a board's segments aren't in order of address"
  repeated_board  | "two boards have the same name"
}

pub spec fn describes(tables: Tables, update: Update) -> Bool {
  tables.entries.size == update.targets.size and every i, entry in tables.entries {
    entry_describes(entry, tables.payloads, update.targets[i])
  }
}

pub spec fn entry_describes(entry: Entry, payloads: [Payload], target: Target) -> Bool {
  entry.board == target.board and rows_describe(entry.rows, payloads, target.segments)
}

pub spec fn rows_describe(rows: [Row], payloads: [Payload], segments: [Segment]) -> Bool {
  rows.size == segments.size and every i, row in rows {
    row.address == segments[i].address
      and row.payload_number < payloads.size
      and payloads[row.payload_number] == segments[i].payload
  }
}

// ## Packing

// The payloads that have been seen so far. `numbers` finds one by its contents.
pub type Pool { payloads: List<Payload> = [], numbers: Map<Payload, Size> = Map() }
  claim every number, payload in @payloads { @numbers.get(payload) == number }
  claim every payload, number in @numbers {
    number < @payloads.size and @payloads[number] == payload
  }

pub fn Pool.new() -> Pool { Pool {} }

// Returns the pool's own copy of these bytes, so that equal payloads are only held once.
pub fn Pool.share(edit self, payload: Payload) -> Payload {
  claim result == payload

  number = @number_for(payload)
  @payloads[number]
}

fn Pool.number_for(edit self, payload: Payload) -> Size {
  claim (old @payloads).is_prefix_of(@payloads)
  claim result < @payloads.size and @payloads[result] == payload

  if @numbers.get(payload) is some(known) { return known }
  number = @payloads.size
  @numbers[payload] = number
  @payloads.push(payload)
  number
}

fn Pool.rows_for(edit self, segments: [Segment]) -> List<Row> {
  claim (old @payloads).is_prefix_of(@payloads)
  claim rows_describe(result, @payloads, segments)

  var rows = List<Row>()
  for segment in segments {
    rows.push(Row { address: segment.address, payload_number: @number_for(segment.payload) })
  }

  rows
}

pub fn pack(update: Update) -> Tables {
  claim describes(result, update)

  // The same bytes are never stored twice.
  claim every j, payload in result.payloads {
    every i in 0..j { result.payloads[i] != payload }
  }

  var pool = Pool(), entries = List<Entry>()
  for target in update.targets {
    entries.push(Entry { board: target.board, rows: pool.rows_for(target.segments) })
  }

  Tables { entries, payloads: pool.payloads }
}

// ## Unpacking

// Fails with a Flaw, or with a Refusal if some other program has written an unsafe update.
pub fn unpack(tables: Tables) -> Update {
  claim if succeeds { describes(tables, result) }
  claim every update: Update {
    if describes(tables, update) { succeeds and result == update }
  }

  var targets = List<Target>()
  for i, entry in tables.entries {
    invariant targets.size == i
    invariant every k, target in targets {
      entry_describes(tables.entries[k], tables.payloads, target)
    }

    targets.push(target_of(entry, tables.payloads))
  }

  Update.of(targets) else fail Flaw.repeated_board
}

fn target_of(entry: Entry, payloads: [Payload]) -> Target {
  claim if succeeds { entry_describes(entry, payloads, result) }
  claim every target: Target {
    if entry_describes(entry, payloads, target) { succeeds and result == target }
  }

  var segments = List<Segment>()
  for i, row in entry.rows {
    invariant are_in_order(segments) and rows_describe(entry.rows[..i], payloads, segments)

    if segments.last() is some(last) and row.address < last.address { fail Flaw.out_of_order }
    payload = payloads.get(row.payload_number) else fail Flaw.missing_payload
    segments.push(Segment.of(row.address, payload) else fail Flaw.bad_segment)
  }

  Target.new(entry.board, segments)
}
