# Notes

## Open questions about the spec
- **Should the rest of an erased sector be kept?** Taken as no: a byte that shares a sector with a piece, and that no piece writes, ends up as 0xFF.
- **Does a board that no piece names make the update wrong?** Taken as no: it's in the update, with nothing to erase or write.
- **Should overlapping pieces be merged?** Taken as no, since a board receives "exactly the segments meant for it". A bootloader for flash that can't be programmed twice has to skip the bytes that it has already written.
- **Does a lone carriage return end a line of the board file?** Taken as unknown: a comment that goes on after one is refused, since the rest may be a `protect` line. The same goes for a form feed. A vertical tab, U+0085, U+2028 or U+2029 is refused anywhere in a comment.
- **What should happen if the disk fails just after the output was replaced?** Rule 7 doesn't hold there: if only the last sync of the folder fails, the exit code is 3 and the output is the whole new file. Taken as the lesser harm, since putting the old one back needs the same disk, and exit code 0 would promise a file that a power cut could undo.
- **Should `plan` and `apply` check an update against today's board file?** Taken as no: they trust the map in the update. So one that was built before a `protect` line was added is accepted, and erases that calibration. The alternative is an option that names the board file and refuses an update whose map differs.
- **Should `apply` need `--before` on a board with protected bytes?** Taken as no: without it, the image has 0xFF where the calibration is, and there's no warning. Writing that image to a board whole would destroy the calibration. The alternative is to refuse unless `--before`, or a new `--blank`, is given.

## Rules that must always hold
1. An update never erases a sector that holds a protected byte, so my factory calibration survives.
2. Two pieces for one board never put different bytes at one address.
3. Each board gets exactly the pieces that I meant for it, at the addresses that I gave.
4. The erase plan lists every sector that's written to, once, and no other.
5. The memory image has my pieces where I put them, 0xFF in the rest of the erased sectors, and the old contents everywhere else.
6. An update file reads back as the update that I built, and a damaged one is refused.
7. A command that's refused, or fails, leaves my files as they were.

## Other rules
- A protected byte has to be in a sector, since a mistyped address would leave the real calibration unprotected.
- A board needs at least one sector, and its sectors can't overlap. Its lines may come in any order.
- Protected areas may overlap, or share a name.
- Names are ASCII letters, digits, `-`, `_` and `.`, and case matters. Two boards can't share a name.
- A decimal with a leading zero is refused, since it's probably hex that has lost its `0x`. Underscores in a number are ignored.
- `--out` or `--before` given twice is refused.
- An empty piece is refused, and so is a build with no pieces.
- A board that's listed twice for one piece gets it once. A piece that's given twice is two segments.
- A sector is erased even if the piece's bytes there are all 0xFF, or are what it already holds.
- One board's refusal stops the whole update, and only the first problem is reported.
- A file is read again for each `--piece` that names it, so a pipe can only be named once.
- `build` and `apply` print nothing when they succeed, and the same inputs always give the same bytes.
- If the old output's permissions can't be kept, the save goes on with a warning, and the new file is private.
