# Notes

## Open questions about the spec
None.

## Rules that must always hold
1. An update never erases a sector that holds a protected byte, so my factory calibration survives. With `--boards`, I never get a plan, an image or an exported file that erases a sector with a byte which that file protects on my board, either.
2. Two pieces for one board never put different bytes at one address.
3. Each board gets exactly the pieces that I meant for it, at the addresses that I gave.
4. The erase plan lists every sector that's written to, once, and no other.
5. The memory image has my pieces where I put them, 0xFF in the rest of the erased sectors, and the old contents everywhere else.
6. An update file reads back as the update that I built, and a damaged one is refused.
7. A command that's refused prints no plan. One that's refused, or fails, leaves my files as they were, except that if only the last sync fails, the exit code is 3 and the output is the whole new file.
8. I never get an image that starts from blank flash for a board with a protected area, in the update or in the `--boards` file, unless I said `--blank`.
9. My boards get exactly the bytes that my HEX file gives, at its addresses. The file is refused if it's malformed or cut short, or if a byte's address depends on whether the two kinds of base replace each other or add up.
10. An exported file has exactly the bytes that the update writes on that board, each at its address, and with `--pad` the 0xFF that completes their units. All of it is in the plan's sectors, so programming it erases only those, and never my calibration.
11. A `--piece` that's named as Intel HEX, ELF, S-records or an update, by the endings in README.md, never gets into an update.

## Other rules
The board file:
- A board needs at least one sector, and its sectors can't overlap. Its lines may come in any order.
- A protected byte has to be in a sector, since a mistyped address would leave the real calibration unprotected. Protected areas may overlap, or share a name.
- Names are ASCII letters, digits, `-`, `_` and `.`, and case matters. Two boards can't share a name.
- A decimal with a leading zero is refused, here or on the command line, since it's probably hex that has lost its `0x`. Underscores in a number are ignored.
- A comment that goes on after a lone carriage return or a form feed is refused, since the rest may be a `protect` line. A vertical tab, U+0085, U+2028 or U+2029 is refused anywhere in a comment.

Pieces and HEX files:
- An empty piece is refused, and so is a build with neither `--piece` nor `--hex`.
- A board that's listed twice for one piece gets it once. A board that no piece names is in the update, with nothing to erase or write.
- Pieces that meet or overlap stay separate segments, even if they're one piece or one HEX file that's given twice. A bootloader for flash that can't be programmed twice has to skip the bytes that it has already written.
- A sector is erased even if the piece's bytes there are all 0xFF, or are what it already holds.
- A `--hex` file may have any name. A `--piece` is judged by the name that it's given as, and not by the name that a link leads to.
- A HEX line has nothing but its record. A space, a byte order mark, a Ctrl-Z or a lone carriage return makes it a bad line, even if it's otherwise empty.
- A file is read again for each `--piece` or `--hex` that names it, so a pipe can only be named once.

Options and output:
- `--out`, `--before`, `--boards` or `--pad` given twice is refused. `--blank` twice is the same as once.
- `build`, `apply` and `export` print nothing when they succeed, and the same inputs always give the same bytes.
- If the old output's permissions can't be kept, the save goes on with a warning, and the new file is private.

Messages, which only ever report a command's first problem:
- `build` looks for mistakes in this order: the arguments (such as a `--piece` that's named as another format), the board file, each `--piece`, each `--hex`, and then the boards that they name. One board's refusal stops the whole update.
- In a HEX file, the order is the first bad line, a missing end record, a lack of data, and then records that disagree. Empty lines count toward "line N". A data record under mixed bases is reported as that, even if it also runs past offset 0xFFFF or the last address. If records disagree about several bytes, the message gives one of them.
- For `plan`, `apply` and `export`, the order is the arguments (such as `--before` with `--blank`, a bad `--pad`, or an `--out` that's an input), the update and its own map, a mistake or a missing board in the `--boards` file, sectors that differ, and an area of that file's that would be erased. Last, for `apply`, comes a wrong `--before` image or the lack of both `--before` and `--blank`, and for `export`, padding outside the plan's sectors.
- A refusal names a HEX file once even if it's given twice, and a `--piece` file once for each of its pieces that's involved.
- The message that asks for `--before` or `--blank` names the board's first protected area in the update, or else its first in the `--boards` file.
- The refusal of padding gives the lowest address that's outside the plan's sectors.
