# Reviews
Nothing in the first two reviews is still open. The memory bugs have been dealt with, and a `--piece` that's named as another format, or a HEX file that mixes bases, is now refused. The owner settled the other questions as the program has them.

## 2027-01-07, at 78c66ef
I found no wrong byte, plan or refusal, no lost file and no panic. There's one minor bug, about memory.

### What I tried
- 4,800 random builds against a separate byte-by-byte model, through `plan`, `apply`, `export`, `--boards` and every `--pad` size. They had uneven sectors, gaps, overlaps, type 02 and 04 bases, and both ends of the address space.
- Updates with bytes changed and the checksum mended, and an update and a HEX file cut at every length.
- HEX files to and from GNU objcopy, odd line endings, byte order marks, comments that hide a line, odd names, and 20 ways to write SIZE.
- Piping the program into itself, an `--out` that's a link, a pipe or an input by another name, two saves at once, a kill during a save, and a write that fails partway.
- A 64 MiB piece on 300 boards, a million runs on 10 boards, 10,000 boards and a 4 GiB image. The slowest command took 5 s.

### Bugs
1. **Minor: `show` needs about 20 times the size of an update that has many segments.**
   - Input: this update, of 14 MiB, which has 100,000 runs on each of 10 boards.

         python3 - <<'END'
         def record(kind, offset, data):
             fields = bytes([len(data), offset >> 8, offset & 255, kind]) + data
             return f":{fields.hex()}{-sum(fields) & 255:02x}\n"
         with open("runs.hex", "w") as out:
             for at in range(0, 3_200_000, 32):
                 if at % 65536 == 0: out.write(record(4, 0, (at >> 16).to_bytes(2, "big")))
                 out.write(record(0, at & 65535, at.to_bytes(16, "big")))
             out.write(record(1, 0, b""))
         with open("boards.txt", "w") as out:
             for i in range(10): out.write(f"board b{i}\nsectors 0 1024 x 4K\n")
         END
         ./fwimage build boards.txt --hex runs.hex b0,b1,b2,b3,b4,b5,b6,b7,b8,b9 --out u.fwu
         ./fwimage show u.fwu > /dev/null

   - Right answer: about 28 MiB. README.md says to "allow about twice the size of the update", and gives `show` no more than that.
   - What it did: it peaked at 290 MiB, to print 45 MiB. With a million runs on 10 boards (141 MiB), it took 2.7 GiB, and with 262,144 `sectors` lines (5 MiB), 98 MiB. On those two HEX updates, `plan` took nearly four times the update's size (54 and 530 MiB), with under 8,000 sectors to list. Updates of a few large pieces keep to the promise.

### For the owner to decide
I saw each of these. They follow README.md and NOTES.md, but could hurt a user, and all but the last exit with 0 and no warning.
1. **A board file that's cut short can lose its `protect` line.** With the first five lines of example/boards.txt, a piece at 0x0800c000 on rev-a builds and exports, right over the calibration. `--boards` with the whole file refuses it, but `--boards` is optional. Should a board file have an end line?
2. **An image from `--blank` is accepted as `--before`.** So is any file of the right size. The result has no calibration, though that command had no `--blank`. Should protected bytes that are all 0xFF be refused?
3. **`--piece` flashes other address formats as they are.** Intel HEX named `fw.ihx`, as SDCC names it, and an S-record file both go in as text. Only `.hex` and `.ihex` are caught. Should more names, or the contents, be checked?
4. **A `--piece` that's cut short is taken whole,** as from a pipe whose writer failed after 100 bytes. Only an empty one is refused.
5. **Tools disagree about a HEX file that mixes type 02 and type 04 bases.** After `:020000021000EC` and `:020000040800F2`, offset 0 is 0x08000000 here, and 0x08010000 in GNU binutils, which adds the two. Should that be a mistake, as running past 0xFFFF under a type 02 base is? The files that objcopy wrote were all read correctly.
6. **`--pad` is refused when a unit reaches past the erased sectors,** though the ticket asks for whole units. That's the open question in NOTES.md. It's the safe choice, and the refusals matched my model.

## 2027-01-07, at e16f0f9
A second review of the same code, looking where the first didn't. I found no wrong byte, plan or refusal, no lost file and no panic. The memory bug above is still there, and I found two more cases that break the same promise.

### What I tried
- 2,500 random builds against a separate model of every row that `show` prints, and of the addresses and files that a refusal names.
- About 45 odd command lines: empty, missing, shortened and joined options, `--blank=false`, and boards named `-h` or `-1`. None made it skip `--boards` or assume `--blank`.
- About 35 odd places for `--out`, such as an input reached through `..`, a linked folder or an open descriptor. Also names that aren't UTF-8, closed streams, and slow or non-blocking pipes.
- 1,414 runs of `build`, `apply` and `export` with an error or a signal at one system call, taking each call on a file in turn. The output was always the old file or the whole new one, exit 0 always meant the new one, and the next save removed any hidden file.
- A 4 GiB piece that fills the address space, with its checksums compared with zlib's, and a 2.8 GiB export. A million HEX records that are reversed, shuffled or all the same, and 20,000 boards with a piece each. The slowest command took 14 s.
- The gaps that README.md and NOTES.md name and that the first review didn't list. They're below.

### Bugs
1. **Minor: `build` and `apply` also need about twice what's promised, on an update with many segments.**
   - Input: the first review's script, with 100 boards in place of 10, each with `sectors 0 64 x 64K`. The HEX file has 4 MiB, and the update 117 MiB. Then `apply u.fwu b0 --out image`.
   - Right answer: by README.md, about 250 MiB for `build` (twice the update, the HEX file, and 100 bytes a line), and 240 MiB for `apply`.
   - What it did: they peaked at 495 and 480 MiB. With 10 boards, they took 70 and 55 MiB, where about 42 and 32 are promised.
2. **Minor: `export` needs about 40% more than is promised, when one piece goes at many addresses.**
   - Input:

         printf 'board a\nsectors 0 4096 x 64K\n' > boards.txt
         head -c 1M /dev/urandom > one.bin
         ./fwimage build boards.txt --out u.fwu $(for i in $(seq 0 255); do echo --piece one.bin $((i << 20)) a; done)
         ./fwimage export u.fwu a --out a.hex

   - Right answer: about 706 MiB, which is twice the 1 MiB update and the 704 MiB output. That takes README.md's "plus the image" to be about `apply` alone.
   - What it did: it peaked at 968 MiB. Exporting one large piece keeps to the promise.

### For the owner to decide
I saw each of these. They follow README.md and NOTES.md, but could hurt a user, and all exit with 0 and no warning. The boards in all but the second are those of example/boards.txt.
1. **An update wipes other firmware that shares a sector with it.** Take a `--before` image with a 20,000-byte bootloader at 0x08000000, and an update with just a font at 0x08005000. They don't overlap, but `apply` turns the bootloader's last 3,616 bytes into 0xFF, as the board would. Should `apply` warn when it erases bytes of `--before` that aren't 0xFF and aren't written again?
2. **A piece that's being written during the build goes in half old and half new.** With a 1 MiB piece that was rewritten in place over and over, 96 of 200 builds had a mixture, with good checksums. When the writer emptied it first, 126 of 200 had it cut short. A piece that was replaced by renaming was always whole. Should `--piece` take an expected size or checksum?
3. **A HEX file that has lost a line from its middle is accepted.** A lost data record left a 16-byte hole. A lost type 04 record is worse: it moved a piece from 0x08028000 to 0x08018000. The format can't show either, so only the plan does.
4. **A board that's left off every piece exports an empty file.** After a build that names only rev-a, `export` for rev-b gives just the end record, as the ticket asks. Should `build` warn of a board that gets nothing?
5. **An old update goes over an area that's been protected since, unless you give `--boards`.** I added `protect 0x08010000 16 serial` to rev-a, and an update built earlier still exported over it. Should `export` insist on `--boards`?
6. **`--piece` takes an ELF file, or another update file, as raw firmware.** This adds to the first review's third question. Both can be told by their first four bytes.

Two small things, which lose nothing: `--piece=app.bin ADDRESS BOARDS` is refused with "needs a value after it", though `--boards=FILE` works. And an `--out` that's a loop of links, or has too long a name, exits with 2, where one in a missing folder exits with 3.
