# widen

`widen` enlarges the fields of a huge fixed-width file in place, on Linux, when the disk has no room
for a second copy. It was written for billing amounts that have outgrown their columns.

It checks every record, reserves the extra space, and then moves the records in batches, starting
from the end. A batch that would overwrite its own source goes into a *journal* first, which is the
file `FILE.widen`. So after a kill or a power cut, the same command finishes the job.

- [Converting a file](#converting-a-file), and what to do [after a kill or a refusal](#after-a-kill-or-a-refusal)
- [Layouts](#layouts), [kinds of record](#headers-trailers-and-kinds-of-record) and [a monthly job](#a-monthly-job)
- [How the file is protected](#how-the-file-is-protected), and the program's [limits](#limits)
- [What is proved](#what-is-proved), and [what is only tested](#what-is-only-tested)

## Converting a file

Build the program with `stet release -o out/widen`, and put `out` on your PATH. This page's examples
run in order in one empty folder, and their comments show what each command prints.

```sh
cat > old.layout <<'END'
customer  text    5
due       amount  6   places=2 sign=floating
ending=lf
END
cat > new.layout <<'END'
customer  text    8
due       amount  12  places=3 point=dot sign=trailing
ending=lf
END
printf 'Ann  012550\nBo   -00999\n' > bills.dat

widen check bills.dat old.layout new.layout
# 2 records can be converted, and the file will grow by 18 bytes
widen convert bills.dat old.layout new.layout   # 2 records converted
widen status bills.dat                          # finished: 2 of 2 records converted
widen lookup bills.dat old.layout new.layout 2  # Bo      0000009.990-
```

Only `convert` changes anything. `check` lists the records that won't fit. `lookup` prints a record
in the new layout before, during or after the conversion, counting from 1. Neither it nor `status`
waits for a running conversion.

1. **Stop whatever writes to the file.**
2. **Have free space** for the growth, the layouts and one batch, which is 16 MiB unless you pass
   `--batch-bytes N` to `convert`. A 1 GB file took 4 seconds and 31 MB of memory.
3. **Keep the journal with the file.** Until the end it may hold the only copy of some records.
4. **Start billing once `convert` has exited with 0, or `status` has said finished.**

## After a kill or a refusal

**After a kill or a power cut, run the same `convert` command again.** Skip `check`, which refuses a
file that has a journal. If the run was short of memory, give it a smaller `--batch-bytes`.

| Exit code | Meaning |
|-|-|
| 0 | The command succeeded. |
| 1 | It was refused. The next table says what to do. |
| 2 | The command line or a layout has a mistake. |
| 3 | A file operation failed, or the file is missing or isn't a regular one. Mend the cause, and run the command again. |

| The refusal says | What to do |
|-|-|
| "can't be converted", "disagrees", "a whole number of" | Nothing has changed. Correct the records or the layouts. |
| "the space can't be reserved" | Nothing has changed. Make room. |
| "in use" | Stop the other program, or let the other conversion end. |
| "symbolic link or has other hard links" | Use the name that the journal is beside. If there's no journal, use the file's own name, and remove its other hard links. |
| "made for other layouts" | Give the layouts that the conversion began with. |
| "record N: …", from `convert` | That record was changed after the check. Run `chmod u+w FILE`, mend it in place, and resume. |
| "has been added to" | Run `chmod u+w FILE`, move the addition elsewhere as the message says, and resume. |
| "its journal … is missing" | If you renamed the file, rename its journal to match. If the journal is lost, start afresh. |
| "doesn't match its journal" | Put back the file that the journal belongs to. To convert this one instead, first move the journal beside its own file, or remove it if that has gone. |
| "is damaged" | Start afresh. |
| "changed or replaced since" | Billing may have changed it. You may remove the journal by hand if `status` has said finished, and you know that no backup has replaced the file since. |
| "already converted" | To convert the file further, give its present layout as the old one. |

**To start afresh from a backup** of the old records, remove both `FILE` and `FILE.widen`, and then
restore the backup as a new file, with the permissions that you want. Copying it over the file isn't
enough, since that keeps the file's [mark](#how-the-file-is-protected).

## Layouts

A layout has a line for each field, in order, and `#` begins a comment. Both layouts need the same
names in the same order, and the new record can't be shorter than the old.

| Line | Meaning |
|-|-|
| `NAME text WIDTH` | Any bytes, padded with spaces on the right |
| `NAME amount WIDTH OPTIONS` | A decimal number of any length. The width includes its sign and point |
| `[NAME]` or `[NAME TAG]` | Begins a kind of record, if the file has several |
| `ending=lf` or `ending=crlf` | Comes last, if records have line endings |

| Option | Values, with the default first |
|-|-|
| `places` | `0`, or any number of decimal places |
| `point` | `implied` (`0125`), `dot` (`01.25`), `comma` (`01,25`) |
| `sign` | `unsigned`, `leading` (`+0125`), `trailing` (`0125-`), `floating` (`-0125`, and no sign if positive) |
| `pad` | `zeros`, `spaces` |

## Headers, trailers and kinds of record

```sh
cat > old.kinds <<'END'
[header HDR]
period   text    6
[bill B]
account  text    5
due      amount  6   places=2 sign=floating
[reading R]
meter    text    4
kwh      amount  7
[trailer TRL]
bills    amount  3   counts=bill
owed     amount  8   places=2 sign=floating sums=bill.due
ending=lf
END
cat > new.kinds <<'END'
[header HDR]
period   text    8
[bill B]
account  text    5
due      amount  10  places=3 point=dot sign=trailing
[reading R]
meter    text    6
kwh      amount  9
[trailer TRL]
bills    amount  5   counts=bill
owed     amount  12  places=3 point=dot sign=trailing sums=bill.due
ending=lf
END
printf 'HDR202701\nBAnn  012550\nRM0010004200\nBBo   -00999\nTRL00200011551\n' > january.dat

widen check january.dat old.kinds new.kinds
# 5 records can be converted, and the file will grow by 20 bytes
# trailer.bills agrees: 2
# trailer.owed agrees: 115.51
widen convert january.dat old.kinds new.kinds   # 5 records converted
widen lookup january.dat old.kinds new.kinds 5  # TRL000020000115.510+
```

- A kind's records start with its tag, and its fields follow. A tag is printable ASCII, with no space
  or `#`. A record with a wrong or unknown tag doesn't fit. The ending applies to every kind.
- `header` and `trailer` are optional, come first and last in the layout, and describe the first and
  last record. They have their own lengths, and are numbered and counted like any record.
- The other kinds, at least one, make up the body, in any order and number. They all have one length.
  If there are several, each needs a tag, and none of those may begin another. Otherwise tags are
  optional.
- Both layouts need the same kinds, tags, field names and controls, in the same order. No kind may
  get shorter.

An amount in the header or the trailer is a *control* if it has one of these options:

| Option | The amount is |
|-|-|
| `counts=bill,reading` | The number of records of those kinds, which may include `header` and `trailer` |
| `sums=bill.due,fee.due` | The exact sum of those amounts over the body. A blank one adds nothing |

If a control is blank or disagrees with the records, `check` and a beginning `convert` exit with 1,
change nothing, and give what it says and what the records come to. A control is widened like any
amount, and never corrected. `lookup` doesn't compare controls.

## A monthly job

With `--remove-journal`, `convert` removes the journal once the conversion has finished, so that next
month's file can be moved to the same name or written over it. Checking the file with the new layout
twice then reconciles it.

```sh
printf 'HDR202702\nBCy   000500\nTRL00100000500\n' > monthly.dat

widen check monthly.dat old.kinds new.kinds
# 3 records can be converted, and the file will grow by 12 bytes
# trailer.bills agrees: 1
# trailer.owed agrees: 5.00
widen convert monthly.dat old.kinds new.kinds --remove-journal  # 3 records converted
widen check monthly.dat new.kinds new.kinds
# 3 records can be converted, and the file will grow by 0 bytes
# trailer.bills agrees: 1
# trailer.owed agrees: 5.000
widen lookup monthly.dat new.kinds new.kinds 2                  # BCy   00005.000+
widen status monthly.dat                                        # not begun
```

With no journal, `status` prints `not begun`, so go by `convert`'s exit code.

A resume may add the option or leave it out. Given a finished conversion, it just removes the journal.
It makes no difference to a run that's refused, or that stops with records left.

## How the file is protected

- **Locks.** `convert` refuses a file that another program has locked, by `flock` or `fcntl`, or,
  where Linux can tell, has open for writing. It holds both kinds of lock while it runs.
- **The journal.** `convert`, `lookup` and `status` refuse a file that doesn't match its journal in
  its size, a few *samples* of 4 KiB, or the place of the journal's batch. An exact copy resumes. A
  finished journal shrinks to 8 KiB, and stops a second conversion.
- **The mark.** Until its conversion has finished or been undone, the file is read-only, though its
  owner or root can resume. It also has a *mark*, the extended attribute `user.widen`, and every
  command refuses a marked file that has no journal.
- **The receipt.** A converted file gets a *receipt*, the extended attribute `user.widen.receipt`,
  which says which layout it's in. Until the file is changed, it's safe to repeat `convert` or
  `lookup` even with no journal, and a wrong old layout is refused.

## Limits

### Formats and memory
- Amounts have only the forms above, in ASCII digits. Packed decimal, overpunched signs and EBCDIC
  aren't read as amounts, though a `text` field of unchanged width carries any bytes across.
- A batch has at least one record, however long. Comparing a control takes about 20 bytes of memory
  for each digit of its total.

### Disks and file systems
- The program assumes that the disk keeps what it has synced, and that a power cut doesn't damage the
  bytes beside a write, or leave garbage that passes for tags, amounts and endings.
- A copy-on-write file system, such as Btrfs, can still run out of space after the reservation. The
  conversion then stops, and can be resumed.
- If the file can't keep a mark or a receipt, or you may not change its permissions, `convert` warns
  on standard error and goes on.
- With no receipt, only the journal stops a second conversion. So `--remove-journal` then keeps it
  and exits with 3, unless none of the file would pass for an old record.

### Other programs
- A reader that takes no lock isn't noticed, and a writer that opens the file during the check can
  spoil records.
- Permissions don't stop root, a program that already has the file open, or one that changes them or
  replaces the file.
- To open the file, a resume gives write permission to an owner who isn't root for a moment. A kill
  or a fault just then leaves it there until the next run.
- The journal has the file's original permissions, and holds those to give back. So whoever could
  write to the file can still tamper with the journal.
- Without `--remove-journal`, exit code 0 may concern a file that has lost the name.

### Copies and backups
- A backup of the journal is only good with the file as it was then. An outdated journal isn't
  noticed if its samples happen to match, as blank records may.
- A copy may drop the mark and the receipt, as plain `cp`, `tar` and `rsync` do. Beside its journal,
  `convert` marks it again or gives it a receipt. Without one, it passes for an unconverted file.
- A power cut may leave garbage where a batch was being written. The file itself still resumes, but
  a copy of it is refused.

### A file that's changed or replaced halfway
- Once the reservation has begun, a change outside the samples and the journal's batch isn't noticed,
  unless it alters the file's size or makes an unmoved record a misfit.
- Another file that differs only there passes for a copy, and so does one that's just what a
  half-finished write of the batch would have left. It takes over a stopped run's journal, and its own
  records are converted from that point.
- Records that are written over the batch in place, as by root's `cp`, can pass for a power cut's
  garbage. They're only noticed if they're well formed, the layout has a tag, an amount or an ending
  there to show it, and some byte is neither its old one nor its new one. In a batch of over 256 KiB,
  only `convert` looks for them.

### A converted file
- Once the file has been written to, touched, or copied without its attributes and times, its receipt
  no longer holds, and it's taken for next month's. So don't use the old layout on it after that.
- Next month's file can pass for converted beside last month's journal. `convert` then gives it a
  receipt too, so remove the journal and touch the file.
- A file with several hard links is refused once its journal is removed.

### Earlier versions of the program
- A conversion that one began is only sure to be protected once it's resumed. With its journal,
  `status` doesn't compare the batch, and the other commands may only compare where its old records
  were.
- A receipt that one left only holds for its own two layouts, and `check` ignores it. If it left none,
  repeat `convert` while the journal is there.

## What is proved

These hold for every input, including headers and trailers. The proofs are about one run at a time,
and suppose that nothing else changes or replaces the file. Matching a journal doesn't read the whole
file.

- **Amounts** keep their exact value and sign, and are written as the new layout says. A blank one
  stays blank. One is refused just if it's malformed, or there's no room for its digits or its sign.
- **Records** keep their kind and each field's contents, apart from a text's trailing spaces, and get
  the new ending. One is refused just if a field doesn't fit, or its tag or its ending is wrong.
- **The check** passes just if the file is whole records that all fit, and every control agrees,
  unless a file operation fails. Converting the records never changes whether a control agrees.
- **A conversion only starts** once the check has passed. No record moves until the new space is
  allocated and synced, or the journal says that it was, and the step that protects the file has run.
- **Reserving space** touches no old record, and if it fails, an undo is tried. That only cuts the
  file at the end of the old records, and while the journal says that none has moved.
- **No batch is written where the journal says that a record is.** Each record is read from there, and
  written, converted, at its new place. The journal only says that a batch is somewhere once it has
  been synced there. A run that succeeds leaves none to move, unless it found a receipt and did nothing.
- **A resume** cuts and writes nothing until it has locked the file, and has matched the journal to
  the file and the layouts. `status` only gives progress from a journal that it has matched to the file.
- **A lookup** that goes by the journal reads the record from where that says it is, and converts it
  if it hasn't moved. Any other converts the record just if it finds no receipt for its two layouts.
- **A receipt** that's found to name another layout than the old one stops a conversion from
  beginning, `check` from reading, and a lookup with no journal from converting.
- **A journal is only removed,** once records may have moved, if it says finished and has just been
  matched. One step also has to report a receipt, or another that nothing passes for an old record.
- **No command but `convert` changes any file.**

## What is only tested

- Layouts and the command line are read as they're written, a control takes in the kinds and fields
  that it names, and `check` and `status` print the right things.
- Runs with kills between them add up to the right file. The locks keep out a second run or a reader,
  and two runs on different files of one name leave each other's journals alone.
- A journal is found, reads back as it was saved, and has checksums that cover the layouts and the
  samples. Comparing its batch refuses another file, and no command refuses a good file or an exact copy.
- An undo leaves the file as it was, and finds what another program has added to it.
- A lookup goes by the journal whenever there is one, and a running conversion misleads neither it
  nor `status`.
- The file is marked and read-only until the last record has moved, and then gets its permissions
  back. A marked file is refused without its journal.
- A finished file gets a receipt, which holds until the file is changed.
- Removing a finished journal takes `--remove-journal`, and leaves the file's bytes and permissions
  the same. The two reports that it waits for are true.

The tests in src/scenarios run the program on a simulated machine, with a file of tests for each
subject. At each file operation they try a kill, a power cut, a disk error, a second command, and
another program that locks, adds to or replaces the file. Users who aren't root, and file systems that
keep no mark, no receipt or no permissions, are only simulated too. Random commands, kinds and
controls are compared with models.

The scripts in test/ run the built program. They try this page's examples, and really kill it as it
converts 100 MB. slow/huge.sh does that with 5 GB. To run everything but that one, use
`stet prove --thorough` and then `stet test --thorough --scripts`.
