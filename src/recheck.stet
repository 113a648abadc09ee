// The check that --boards asks for. An update has the memory map that it was built with, and
// today's board file may have other sectors, or protect more.
import ./board { Board, have_same_sectors }
import ./erasing { is_erased }
import ./target { Refusal, Target, spare }

pub type Mismatch = other_sectors | unsafe(Refusal)

pub spec fn suits(target: Target, today: Board) -> Bool {
  have_same_sectors(target.board, today) and spare(target.board, target.segments, today.protected)
}

pub fn check(target: Target, today: Board) {
  claim succeeds == suits(target, today)

  // No byte that's protected today is in the plan, or is erased on a board that has today's
  // sectors. The claim above only says that the check follows `suits`, and this shows that `suits`
  // is enough.
  claim if succeeds {
    every area in today.protected {
      every address in area.span.start..area.span.end {
        not target.erase_plan().any(sector => sector.has(address))
          and not is_erased(today, target.segments, address)
      }
    }
  }

  if not target.board.has_same_sectors(today) { fail Mismatch.other_sectors }
  target.check_spares(today.protected) catch refusal { fail Mismatch.unsafe(refusal) }
}
