# widen

Enlarges the fields of a huge fixed-width file in place, on Linux, with no room for a second copy.
It checks every record, reserves the extra space, and then moves the records, starting from the end.
A batch that would overwrite its own source goes into a journal first. After a kill or a power cut,
run the same command again.

## Using it

Build it with `stet release -o out/widen`, and put `out` on your PATH.

```sh
cat > old.layout <<'END'
customer  text    5
due       amount  6   places=2 sign=floating
ending=lf
END
cat > new.layout <<'END'
customer  text    8
due       amount  12  places=3 point=dot sign=trailing
ending=lf
END
printf 'Ann  012550\nBo   -00999\n' > bills.dat

widen check bills.dat old.layout new.layout     # changes nothing, and lists what won't fit
widen convert bills.dat old.layout new.layout   # 2 records converted
widen status bills.dat                          # finished: 2 of 2 records converted
widen lookup bills.dat old.layout new.layout 2  # Bo      0000009.990-
```

`lookup` prints a record in the new layout before, during or after the conversion, and never waits
for it. The first record is number 1.

- **Stop whatever writes to the file** until the conversion has finished, and don't rename it.
- **Keep `FILE.widen`, the journal, with the file.** Until the end it may hold the only copy of some
  records. Afterward it shrinks to 8 KiB, and stops the file from being converted twice. Remove it
  only when `status` says finished, and you want to convert a file of that name again.
- It needs free space for the growth and for one batch, which is 16 MiB unless you pass
  `--batch-bytes N` to `convert`. A 1 GB file took 4 seconds and 31 MB of memory.

| Exit code | Meaning |
|-|-|
| 0 | Done |
| 1 | Refused, as when a record won't fit, there's no space or the journal doesn't match |
| 2 | A mistake in the command line or a layout |
| 3 | A file operation failed. Mend the cause, and run the command again |

## Layouts

A layout has a line for each field, in order, and `#` begins a comment. Both layouts need the same
names in the same order, and the new record can't be shorter than the old.

| Line | Meaning |
|-|-|
| `NAME text WIDTH` | Any bytes, padded with spaces on the right |
| `NAME amount WIDTH OPTIONS` | A decimal number of any length. The width includes its sign and point |
| `ending=lf` or `ending=crlf` | Comes last, if records have line endings |

| Option | Values, with the default first |
|-|-|
| `places` | `0`, or any number of decimal places |
| `point` | `implied` (`0125`), `dot` (`01.25`), `comma` (`01,25`) |
| `sign` | `unsigned`, `leading` (`+0125`), `trailing` (`0125-`), `floating` (`-0125`, and no sign if positive) |
| `pad` | `zeros`, `spaces` |

## How sure it is

**Proved:**
- An amount that's converted keeps every digit at its place value, and its sign. A blank one stays
  blank. Which amounts are refused, how the rest are padded and punctuated, and that each lands in
  its own field are only tested, against models that use arithmetic.
- No batch is written over the place where the journal says that any record is. The journal only
  says that a batch is in it, or has moved, once that batch has been written and synced. That the
  right bytes are in the batch is only tested.
- The journal isn't made and the file isn't grown until the check has passed, and it doesn't pass if
  it meets a misfit. A run only moves records if it has reserved the whole new size, or the journal
  says that an earlier run did. That the check visits every record, and that a failed reservation is
  undone, are only tested.
- A lookup changes no file.

**Tested:** resuming and lookups after a simulated kill, power cut or disk error at each file
operation; lookups, a second conversion and another program's appends at each point of a conversion;
and real kills of the built program, on 100 MB in test/kills.py and on 5 GB in slow/huge.sh.

**Checked as it runs:** the journal's checksums, and that it matches the layouts, the file's size
and 8 KiB of its contents.

**Assumed:** the disk keeps what it has synced, and a power cut doesn't damage the bytes beside a
write. A copy-on-write file system, such as Btrfs, can still run out of space after the reservation.
The conversion then stops, and can be resumed.
