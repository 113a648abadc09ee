# fwimage

fwimage is a command that assembles pieces of firmware into one update file for several revisions of a board. For any of those boards, it prints which flash sectors have to be erased, and writes an image of the flash as the update would leave it.

Flash is erased in whole sectors, and some sectors hold factory calibration. So fwimage refuses an update that would erase a protected byte, gives a board two different bytes for one address, or writes outside a board's flash.

## A first update
In the project's folder, build the program:

    stet build -o fwimage

A board file gives each board's sectors, and the bytes that have to be protected. This one is example/boards.txt:

    # The first board has sectors of uneven size, with calibration in the last small one.
    board rev-a
      sectors 0x08000000 4 x 16K
      sectors 0x08010000 1 x 64K
      sectors 0x08020000 3 x 128K
      protect 0x0800c000 256 calibration

    # The second has even sectors, and external flash as well.
    board rev-b
      sectors 0x08000000 8 x 32K
      sectors 0x90000000 256 x 4K
      protect 0x900ff000 4K radio-trim

A piece is a binary file, with an address and a list of the boards that get it. Make up three files, and build an update from them:

    head -c 20000 /dev/urandom > boot.bin
    head -c 70000 /dev/urandom > app.bin
    head -c 5000 /dev/urandom > font.bin

    ./fwimage build example/boards.txt --out update.fwu \
      --piece boot.bin 0x08000000 rev-a,rev-b \
      --piece app.bin  0x08010000 rev-a,rev-b \
      --piece font.bin 0x08060000 rev-a \
      --piece font.bin 0x90000000 rev-b

Ask for a board's plan:

    ./fwimage plan update.fwu rev-a

The plan lists the sectors to erase, the segments to write and the protected areas that are kept. A segment is one piece on one board.

    erase  0x08000000-0x08003fff       16384
    erase  0x08004000-0x08007fff       16384
    erase  0x08010000-0x0801ffff       65536
    erase  0x08020000-0x0803ffff      131072
    erase  0x08060000-0x0807ffff      131072
    write  0x08000000-0x08004e1f       20000
    write  0x08010000-0x0802116f       70000
    write  0x08060000-0x08061387        5000
    keep   0x0800c000-0x0800c0ff         256  calibration
    rev-a erases 5 sectors (360,448 bytes) and writes 3 segments (95,000 bytes)

Then write the board's image:

    ./fwimage apply update.fwu rev-a --blank --out rev-a.bin

That image starts from blank flash, so it has no calibration, and you shouldn't write it to a real board whole. To start from a copy of a real board's flash, give `--before IMAGE` in place of `--blank`.

## What's proved
The compiler proves these rules for every input.

When you build an update:
- Each board has exactly the sectors and protected areas of its lines in the board file. No text after a lone carriage return is skipped as a comment.
- Each board gets exactly the pieces that name it, at their addresses.
- No update, whether it's built or read from a file, erases a protected byte, gives a board two different bytes for one address, or writes outside its flash. The check refuses those and an unknown board, and nothing else.
- A `--piece` that's named as another format stops the build before any file is read.
- A HEX file's pieces are exactly its unbroken runs of bytes, whose addresses are the same whether the two kinds of base replace each other or add up.
- The HEX reader refuses a bad line, a missing end record, a file with no data and records that disagree, and nothing else. So it refuses a file that has lost whole records from its end.

When you use an update:
- It reads back as it was built, and stores no payload twice. It's refused if any one byte is changed, if it's cut short or added to, or if it's malformed despite a good checksum.
- The plan has every sector that's written to, once and in order, and no other. The segments and the protected areas follow.
- The image has each segment, and 0xFF in the rest of the erased sectors. Every other byte is as it was.
- An image starts from blank flash only with `--blank`, or if the board has no protected area in the update or the `--boards` file.
- An exported file is well-formed, and has exactly the board's bytes, and with `--pad` the 0xFF that completes their units. All of it is in the plan's sectors. The check of the padding refuses a unit that reaches outside them, and nothing else.
- `--boards` lets an update pass if, and only if, the board has the same sectors in that file and nothing that it protects is erased. The output still comes from the update alone.

A command that's refused, or has a mistake in its input, prints no plan and writes no file. `show` and `plan` never write one. The others write only `--out`, after checking that it isn't one of their inputs.

The proofs have these limits:
- An update is judged by the memory map that it was built with. `--boards` adds a check for just the board that you ask for.
- A board file or a `--piece` that's been cut short can still be accepted, and so can a HEX file that has lost records from its middle.
- A command may not finish. It could run out of memory, or be stopped by a run-time check, such as for an overflow.
- They don't cover a flash programmer that's set to erase the whole chip, or another program that changes the files or their names while a command runs.

## What's only tested
- A valid command with valid files succeeds. What's proved above about passing a check is proved of that check, and not of the whole command.
- The command line is split into the right options, numbers are read correctly, and the right names and `--pad` sizes are accepted. `--before` with `--blank` is refused.
- A comment can't hide a line after other line breaks, such as a form feed, and a HEX file that's cut short in the middle of a line is refused.
- Segments at one address are in the order that's given below, and an update file and an exported file are laid out as described there. `--pad 1` gives the same text as no `--pad`.
- Each line of a plan has the right addresses and totals. `show` checks the update as the other commands do, and prints the right tables.
- Each error has the right message and exit code.
- The output reaches the disk unchanged, and whole or not at all.
- Time stays in proportion to the pieces, the board file and the output. Memory stays within the figures in "Memory", and `show` needs no more than `plan` does and the size of what it prints.

`stet prove` checks the proofs, and `stet test --scripts` runs the tests. They include a byte-by-byte model of the rules, and scripts that try the built program on large inputs.

## Commands and options
`./fwimage COMMAND --help` lists a command's options. Besides the commands above, `show` lists an update's memory maps, segments, payloads and checksums, and `export` writes Intel HEX.

The exit code is 1 for an update that's refused or damaged, 2 for a mistake in the arguments or the input files, and 3 if the output couldn't be written. After a 3, the output is the old file, or the whole new one if only the disk's last sync failed. A command that's killed while it saves may leave a hidden file beside the output, which the next save removes.

### The board file
Each `board NAME` line is followed by that board's `sectors ADDRESS COUNT x SIZE` and `protect ADDRESS SIZE NAME` lines. A `#` starts a comment, and lines end in LF or CR LF. Addresses have 32 bits. Numbers are decimal, or hex after `0x`, and a size may end in `K` or `M`.

### Pieces
A `--piece` is a raw binary, and is flashed as it is. So it's a mistake if its name ends in one of these, in any case:
- `.hex`, `.ihex` or `.ihx`. Give Intel HEX to `--hex` instead.
- `.elf`, `.axf`, `.srec`, `.s19`, `.s28`, `.s37`, `.mot` or `.fwu`.

Only the end of the name counts, and never the contents. An ELF file under any other name, such as `app.elf.bin` or `app`, is flashed with its headers.

### Images
An image has all of the board's sectors in order of address, with no gaps, and `show` gives the offset of each run of them. The rest of an erased sector becomes 0xFF, even if other firmware was there.

`--before` takes an image of the same layout as it is, whether or not it holds real calibration. `--blank` starts from 0xFF, and you can't give both. A board with a protected area, in the update or in the `--boards` file, needs one of them, and any other board starts blank by default.

### Checking an old update
An update is checked against the memory map that it was built with. To check an old one against today's board file as well, give `plan`, `apply` or `export` `--boards FILE`:

    ./fwimage plan update.fwu rev-a --boards example/boards.txt

The update is refused if that board's sectors differ in FILE, however its lines are split or ordered, or if it would erase a sector with a byte that FILE protects on that board. Otherwise the output is the same as without the option, and the `keep` lines are still the update's.

## Intel HEX
`export` writes one board's segments as Intel HEX, for a flash programmer. `build` reads Intel HEX, such as a linker's, with `--hex FILE BOARDS`, which you can repeat and mix with `--piece`:

    ./fwimage export update.fwu rev-a --out rev-a.hex

    ./fwimage build example/boards.txt --out next.fwu \
      --hex rev-a.hex rev-a \
      --piece font.bin 0x08040000 rev-a

### Reading it
Each unbroken run of addresses in a HEX file is one piece, so its gaps aren't written and cause no erasing. Segments at one address have the `--piece` ones first and then the `--hex` ones, each in the order given.

Each line is one record, in either letter case, and ends in LF or CR LF, which the last may lack. Empty lines are skipped. Records may come in any order, and may repeat an address with the same byte.

| Type | Bytes | Meaning |
|-|-|-|
| 00 | 0 to 255 | Data, which goes at the base plus the record's offset. The base starts at 0. |
| 01 | 0 | The end. Only empty lines may follow. |
| 02, 04 | 2 | The base becomes this value times 16, or times 65,536. |
| 03, 05 | 4 | A start address, which is ignored. |

Some tools add a type 02 base to a type 04 one, and others take just the later. So a data record with any bytes is a mistake if its base is of one of those types, and the latest record of the other type isn't 0. That holds even if its own base is 0. A file may use both types if it sets one back to 0 before it uses the other, as GNU objcopy does.

Data runs on past offset 0xFFFF, except under a type 02 base, where tools disagree. That's a mistake, and so is any other line, a wrong length or checksum, or a byte past 0xFFFFFFFF. The message gives the first such line. It's also a mistake if a file has no end record or no data, or if two records disagree about a byte.

### Exporting it
An exported file has each written byte once, even if it's 0xFF, and no others unless you ask for padding, so `export` needs no `--before` or `--blank`. Its data records are in order of address, and each is as long as it can be without crossing a multiple of 16. A type 04 record comes before the first, and whenever the upper 16 address bits change. A board with nothing to write gets just the end record. The file is in capitals, and its lines end in LF.

### Padding
For a programmer that wants whole write units, give `export` `--pad SIZE`:

    ./fwimage export update.fwu rev-a --pad 256 --out padded.hex

A unit is SIZE bytes that start at a multiple of SIZE. SIZE is written as in the board file, and is a power of two from 1 to 4K. Where the update writes part of a unit, the file has 0xFF at the rest of it, laid out like any other data. Units that it doesn't write to stay out of the file, and `--pad 1` adds nothing.

Padding has to stay in the sectors that the update erases, since a programmer would erase any other sector to write it, and that one may hold calibration. So the export is refused if a unit reaches another sector, protected or not, or an address that isn't flash. That can't happen if every sector starts and ends at a multiple of SIZE.

## Memory
Files are held in memory. To size a machine, add up the rows that apply. A piece is a `--piece`, or a run of a HEX file, and it's a segment on each board that gets it.

| For | Allow |
|-|-|
| Every command | 16 MiB, and 2.5 times the size of the update |
| | 40 bytes for each segment on each board, including the boards that you don't ask for |
| | 150 bytes for each piece |
| | 400 bytes for each board in the update, and 200 for each of its `sectors` and `protect` lines |
| A board file or a HEX file that the command reads | Twice its size, and 150 bytes for each line |
| `build` | 2,500 bytes for each `--piece` or `--hex`, and 100 for each board that it names |
| `show` | The size of what it prints |
| `plan` | 1.5 times the size of what it prints, which is about 41 bytes for each sector, segment and protected area |
| `apply` | The size of the image |
| `export` | Twice the size of its output, which has about 2.75 characters for each byte of a long run |
| `--pad` | Another 200 bytes for each piece |

These are upper limits, which were measured on 64-bit Linux with names of up to 30 characters. A command often needs a third less. For example:
- 100,000 runs of 16 bytes on each of 100 boards make an update of 117 MiB. The table gives `build` 730 MiB, and it takes 495. It gives `plan`, `apply` and `export` about 710, and they take 480. It gives `show` 1,140, and that takes 790.
- A piece of 1 MiB at 256 addresses makes an update of 1 MiB, which exports as 704 MiB. The table gives `export` 1,430 MiB, and it takes 970.

## The update file
Numbers are big-endian. An `address` or a `crc` has 4 bytes, and a `number` has 8. A `list` is a number and then that many items. Names and data are lists of bytes. The CRC-32 is zlib's. It shows damage, and is no signature.

    file       "FWUP", version 1 in 4 bytes, list of board, list of payload, crc of all before it
    board      name, list of region, list of protected, list of segment
    region     address, size (number), sector size (number)
    protected  name, address, size (number)
    segment    address, payload (number, from 0)
    payload    data, crc of the data's bytes

A board's regions and segments are in order of address. To install an update, erase every sector that one of the board's segments touches, and only then write the segments.
