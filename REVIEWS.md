# Reviews

## 2027-01-07, at 78c66ef
I found no wrong byte, plan or refusal, no lost file and no panic. There's one minor bug, about memory.

### What I tried
- 4,800 random builds against a separate byte-by-byte model, through `plan`, `apply`, `export`, `--boards` and every `--pad` size. They had uneven sectors, gaps, overlaps, type 02 and 04 bases, and both ends of the address space.
- Updates with bytes changed and the checksum mended, and an update and a HEX file cut at every length.
- HEX files to and from GNU objcopy, odd line endings, byte order marks, comments that hide a line, odd names, and 20 ways to write SIZE.
- Piping the program into itself, an `--out` that's a link, a pipe or an input by another name, two saves at once, a kill during a save, and a write that fails partway.
- A 64 MiB piece on 300 boards, a million runs on 10 boards, 10,000 boards and a 4 GiB image. The slowest command took 5 s.

### Bugs
1. **Minor: `show` needs about 20 times the size of an update that has many segments.**
   - Input: this update, of 14 MiB, which has 100,000 runs on each of 10 boards.

         python3 - <<'END'
         def record(kind, offset, data):
             fields = bytes([len(data), offset >> 8, offset & 255, kind]) + data
             return f":{fields.hex()}{-sum(fields) & 255:02x}\n"
         with open("runs.hex", "w") as out:
             for at in range(0, 3_200_000, 32):
                 if at % 65536 == 0: out.write(record(4, 0, (at >> 16).to_bytes(2, "big")))
                 out.write(record(0, at & 65535, at.to_bytes(16, "big")))
             out.write(record(1, 0, b""))
         with open("boards.txt", "w") as out:
             for i in range(10): out.write(f"board b{i}\nsectors 0 1024 x 4K\n")
         END
         ./fwimage build boards.txt --hex runs.hex b0,b1,b2,b3,b4,b5,b6,b7,b8,b9 --out u.fwu
         ./fwimage show u.fwu > /dev/null

   - Right answer: about 28 MiB. README.md says to "allow about twice the size of the update", and gives `show` no more than that.
   - What it did: it peaked at 290 MiB, to print 45 MiB. With a million runs on 10 boards (141 MiB), it took 2.7 GiB, and with 262,144 `sectors` lines (5 MiB), 98 MiB. On those two HEX updates, `plan` took nearly four times the update's size (54 and 530 MiB), with under 8,000 sectors to list. Updates of a few large pieces keep to the promise.

### For the owner to decide
I saw each of these. They follow README.md and NOTES.md, but could hurt a user, and all but the last exit with 0 and no warning.
1. **A board file that's cut short can lose its `protect` line.** With the first five lines of example/boards.txt, a piece at 0x0800c000 on rev-a builds and exports, right over the calibration. `--boards` with the whole file refuses it, but `--boards` is optional. Should a board file have an end line?
2. **An image from `--blank` is accepted as `--before`.** So is any file of the right size. The result has no calibration, though that command had no `--blank`. Should protected bytes that are all 0xFF be refused?
3. **`--piece` flashes other address formats as they are.** Intel HEX named `fw.ihx`, as SDCC names it, and an S-record file both go in as text. Only `.hex` and `.ihex` are caught. Should more names, or the contents, be checked?
4. **A `--piece` that's cut short is taken whole,** as from a pipe whose writer failed after 100 bytes. Only an empty one is refused.
5. **Tools disagree about a HEX file that mixes type 02 and type 04 bases.** After `:020000021000EC` and `:020000040800F2`, offset 0 is 0x08000000 here, and 0x08010000 in GNU binutils, which adds the two. Should that be a mistake, as running past 0xFFFF under a type 02 base is? The files that objcopy wrote were all read correctly.
6. **`--pad` is refused when a unit reaches past the erased sectors,** though the ticket asks for whole units. That's the open question in NOTES.md. It's the safe choice, and the refusals matched my model.
