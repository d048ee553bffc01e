# widen

Enlarges the fields of a huge fixed-width file in place, on Linux, with no room for a second copy.
It checks every record, reserves the extra space, and then moves the records, starting from the end.
A batch that would overwrite its own source goes into a journal first. After a kill or a power cut,
run the same command again.

## Using it

Build it with `stet release -o out/widen`, and put `out` on your PATH.

```sh
cat > old.layout <<'END'
customer  text    5
due       amount  6   places=2 sign=floating
ending=lf
END
cat > new.layout <<'END'
customer  text    8
due       amount  12  places=3 point=dot sign=trailing
ending=lf
END
printf 'Ann  012550\nBo   -00999\n' > bills.dat

widen check bills.dat old.layout new.layout     # changes nothing, and lists what won't fit
widen convert bills.dat old.layout new.layout   # 2 records converted
widen status bills.dat                          # finished: 2 of 2 records converted
widen lookup bills.dat old.layout new.layout 2  # Bo      0000009.990-
```

`lookup` prints a record in the new layout before, during or after the conversion, and never waits
for it. The first record is number 1. `status` doesn't wait either, and both refuse a file that
doesn't match its journal. `status` only says finished once the file has lost its mark and has its
permissions back.

- **Stop whatever writes to the file** until the conversion has finished.
- **Keep `FILE.widen`, the journal, with the file.** Until the end it may hold the only copy of some
  records, and a backup of it is only good with the file as it was then. Afterward it shrinks to
  8 KiB, and stops the file from being converted twice. `convert --remove-journal` removes it safely,
  as in [the monthly job](#a-monthly-job).
- **Start billing once `convert` has exited with 0, or `status` has said finished.** Billing changes
  the file, so while the journal is there, `status`, `lookup` and `convert` may then refuse it as
  "changed or replaced since". The journal may be removed by hand if `status` has said finished, and
  you know that no backup has replaced the file since. Its [receipt](#a-converted-file) then stops a
  second conversion, but only until the file is changed.
- `convert` refuses a file that another program has locked, by `flock` or `fcntl`, and holds both
  kinds of lock while it runs. A reader that takes no lock isn't noticed.
- It needs free space for the growth, the layouts and one batch, which is 16 MiB unless you pass
  `--batch-bytes N` to `convert`. A 1 GB file took 4 seconds and 31 MB of memory. If a run is short
  of memory, resume it with a smaller batch. A batch has at least one record, however long.

| Exit code | Meaning |
|-|-|
| 0 | Done |
| 1 | Refused, as when a record won't fit, a control disagrees, there's no space, the file is already converted or the journal doesn't match |
| 2 | A mistake in the command line or a layout |
| 3 | A file operation failed, such as removing the journal, or the file is missing or isn't a regular one. Mend the cause, and run the command again |

## A half-converted file

From before the file first changes until its conversion has finished or been undone:

- **It's marked.** Every command refuses a marked file that has no journal beside it, so if you
  rename the file, rename its journal to match. The mark is the extended attribute `user.widen`,
  which is left empty afterward.
- **Nobody has permission to write to it.** Reading is unaffected, and its owner or root can resume.
  Afterward the permissions are what they were before it began, and `convert` leaves them alone. To
  mend a record or cut off an addition by hand, first run `chmod u+w FILE`.

If the file system keeps no mark, or you may not change the permissions, `convert` says on standard
error which protection is missing, and goes on. A conversion that an earlier version began is
protected once it's resumed.

The protection has limits:
- Permissions don't stop root, a program that already has the file open, or one that changes them or
  replaces the file. So still stop whatever writes to it.
- An owner who isn't root needs write permission to open the file, so a resume gives it to the owner
  for a moment. A kill or a fault just then leaves it there until the next run.
- A copy or a backup may drop the mark, as plain `cp`, `tar` and `rsync` do. Beside its journal it's
  marked again when it's resumed, but without one it passes for an unconverted file.
- The journal has the file's original permissions, and holds those to give back. So whoever could
  write to the file can still tamper with the journal.

**To start afresh from a backup** of the old records, remove both `FILE` and `FILE.widen`, and then
restore the backup as a new file, with the permissions that you want. Copying it over the file isn't
enough, since that keeps the mark.

## A converted file

Before it loses its mark, a converted file gets a *receipt*, the extended attribute
`user.widen.receipt`. Until the file is written to or touched, that says which layout it's in,
whatever its name. With no journal beside it:

| Given | `convert` | `lookup` | `check` |
|-|-|-|-|
| The last conversion's two layouts | Just prints its line | Reads the record as it is | As below |
| The file's layout as the old one | Converts it further | Works as usual | Works as usual |
| Any other old layout | Refuses it as "already converted" | Refuses it | Refuses it |

- Once the file has been written to, touched, or copied without its attributes and times, it's taken
  for next month's. So don't use the old layout on it after that.
- If the file can't keep a receipt, `convert` warns and succeeds, and only the journal stops a second
  conversion.
- A receipt from an earlier version only holds for its own two layouts, and `check` ignores it. A
  finished file with no receipt gets one if `convert` is repeated while its journal is there.

## If another file takes the name

A run whose file is renamed or replaced before its journal is made exits with 1, and leaves any other
run's journal alone. If that happens later, the journal stays. `convert`, `lookup` and `status` then
refuse a file that differs from the half-converted one in its size, in the journal's
[samples](#how-sure-it-is), or anywhere that the journal's batch would be written. An exact copy
resumes. To convert the new file, first move the journal beside the old one, or remove it if that has
gone.

- A file that differs only elsewhere passes for a copy. It takes over a stopped run's journal, and
  its own records are converted from that point.
- So does a file that's just what a half-finished write of the batch would have left.
- A power cut may leave garbage where a batch was being written. The file itself still resumes, but
  a copy of it is refused.
- For that reason, records that are *written over* the batch in place, as by root's `cp`, are only
  noticed if they're well formed, and the layout has a tag, an amount or an ending there to show it.
  Some byte also has to be neither its old one nor its new one. In a batch of over 256 KiB, only
  `convert` looks for them.
- With an earlier version's journal, `status` doesn't compare the batch, and the other commands may
  only compare where its old records were.

## Other limits

- A plain copy without its journal passes for unconverted.
- Next month's file can pass for converted beside last month's journal. `convert` then gives it a
  receipt too, so remove the journal and touch the file.
- Without `--remove-journal`, exit 0 may concern a file that has lost the name.
- A writer that opens the file during the check can spoil records.
- A file with several hard links is refused once its journal is removed.

## Layouts

A layout has a line for each field, in order, and `#` begins a comment. Both layouts need the same
names in the same order, and the new record can't be shorter than the old.

| Line | Meaning |
|-|-|
| `NAME text WIDTH` | Any bytes, padded with spaces on the right |
| `NAME amount WIDTH OPTIONS` | A decimal number of any length. The width includes its sign and point |
| `[NAME]` or `[NAME TAG]` | Begins a kind of record, if the file has several |
| `ending=lf` or `ending=crlf` | Comes last, if records have line endings |

| Option | Values, with the default first |
|-|-|
| `places` | `0`, or any number of decimal places |
| `point` | `implied` (`0125`), `dot` (`01.25`), `comma` (`01,25`) |
| `sign` | `unsigned`, `leading` (`+0125`), `trailing` (`0125-`), `floating` (`-0125`, and no sign if positive) |
| `pad` | `zeros`, `spaces` |

Today, amounts have only these forms, in ASCII digits. Packed decimal, overpunched signs and EBCDIC
aren't read as amounts, though a `text` field of unchanged width carries any bytes across.

## Headers, trailers and kinds of record

```sh
cat > old.layout <<'END'
[header HDR]
period   text    6
[bill B]
account  text    5
due      amount  6   places=2 sign=floating
[reading R]
meter    text    4
kwh      amount  7
[trailer TRL]
bills    amount  3   counts=bill
owed     amount  8   places=2 sign=floating sums=bill.due
ending=lf
END
cat > new.layout <<'END'
[header HDR]
period   text    8
[bill B]
account  text    5
due      amount  10  places=3 point=dot sign=trailing
[reading R]
meter    text    6
kwh      amount  9
[trailer TRL]
bills    amount  5   counts=bill
owed     amount  12  places=3 point=dot sign=trailing sums=bill.due
ending=lf
END
printf 'HDR202701\nBAnn  012550\nRM0010004200\nBBo   -00999\nTRL00200011551\n' > january.dat

widen check january.dat old.layout new.layout
# 5 records can be converted, and the file will grow by 20 bytes
# trailer.bills agrees: 2
# trailer.owed agrees: 115.51
widen convert january.dat old.layout new.layout   # 5 records converted
widen lookup january.dat old.layout new.layout 5  # TRL000020000115.510+
```

- A kind's records start with its tag, and its fields follow. A tag is printable ASCII, with no space
  or `#`. A record with a wrong or unknown tag doesn't fit. The ending applies to every kind.
- `header` and `trailer` are optional, come first and last in the layout, and describe the first and
  last record. They have their own lengths, and are numbered and counted like any record.
- The other kinds, at least one, make up the body, in any order and number. They all have one length.
  If there are several, each needs a tag, and none of those may begin another. Otherwise tags are
  optional.
- Both layouts need the same kinds, tags, field names and controls, in the same order. No kind may
  get shorter.

An amount in the header or the trailer is a *control* if it has one of these options:

| Option | The amount is |
|-|-|
| `counts=bill,reading` | The number of records of those kinds, which may include `header` and `trailer` |
| `sums=bill.due,fee.due` | The exact sum of those amounts over the body. A blank one adds nothing |

If a control is blank or disagrees with the records, `check` and a beginning `convert` exit with 1,
change nothing, and give what it says and what the records come to. A control is widened like any
amount, and never corrected. `lookup` doesn't compare controls. Comparing one takes about 20 bytes of
memory for each digit of its total.

## A monthly job

With `--remove-journal`, `convert` removes the journal once every record is converted and the file
has its permissions back. Checking the file with the new layout twice then reconciles it. With the
layouts above:

```sh
printf 'HDR202702\nBCy   000500\nTRL00100000500\n' > bills.dat

widen check bills.dat old.layout new.layout
# 3 records can be converted, and the file will grow by 12 bytes
# trailer.bills agrees: 1
# trailer.owed agrees: 5.00
widen convert bills.dat old.layout new.layout --remove-journal   # 3 records converted
widen check bills.dat new.layout new.layout
# 3 records can be converted, and the file will grow by 0 bytes
# trailer.bills agrees: 1
# trailer.owed agrees: 5.000
widen lookup bills.dat new.layout new.layout 2                   # BCy   00005.000+
widen status bills.dat                                           # not begun
```

- **Afterward `status` prints `not begun`,** since it goes by the journal. So go by `convert`'s exit
  code. The file can be converted to a still wider layout, and next month's can be moved to its name
  or written over it.
- **If the job is interrupted, go on from `convert`,** since `check` refuses a file that has a
  journal. A resume may add the option or leave it out. Given a finished conversion's journal and its
  layouts, the option just removes the journal. A run that's refused, or stops with records left,
  treats the journal as it would without the option.
- **Repeating `convert` is safe until the file is changed,** because of its
  [receipt](#a-converted-file).
- **If the file can't keep a receipt,** the journal is only removed if none of the file would pass
  for an old record, so that `convert` and `lookup` refuse it under the old layout. Otherwise the
  journal stays, and `convert` exits with 3.

## How sure it is

**Proved,** for every input, within the limits that follow this list. A header and a trailer count
as records.
- **Amounts.** A converted amount keeps every digit at its place value, and its sign. Its point,
  sign and padding stand where the new layout says, and a blank one stays blank. An amount is
  refused just if it's malformed, or the new field has no room for its digits or its sign.
- **Records.** Fields have no gap or overlap. A record keeps its kind, and is converted by that
  kind's fields. Each new field holds what the old one of that name held, a text gains or loses only
  trailing spaces, and the record has the new ending. A record is refused just if a field doesn't
  fit, or its tag or its ending is wrong. That a layout file is read as it's written, and that a
  control takes in the kinds and fields that it names, are only tested.
- **The check.** Unless a file operation fails, it passes just if the file is whole body records
  between any header and trailer, every record fits, and every control has exactly the value that
  the records come to. Which misfits and controls it lists, and the numbers that it prints for
  controls, are only tested.
- **Controls.** Once each record of a file has been converted, a control agrees just if it did
  before.
- **The start.** The journal isn't made and the file isn't grown until the check has passed. A run
  only moves records if it has allocated the whole new size, and written and synced the new part, or
  the journal says that an earlier run did. Those writes touch no old record. If one fails, an undo
  is tried. That it leaves the file as it was is only tested.
- **Batches.** Each record is read from where the journal says that it is, and is written,
  converted, at the new place for its number. No batch is written over the place where the journal
  says that any record is. The journal only says that a batch is in it, or has moved, once those
  bytes have been written and synced. A conversion that succeeds leaves no record pending, unless it
  found a receipt and had nothing to do.
- **Undoing.** A reservation is only cut off while the journal says that no record has moved, and
  at the end of the old records. Both copies of the journal's state stop saying so before the first
  record moves. Finding what another program has added there is only tested.
- **Resuming.** A resume cuts and writes nothing until it has locked the file, and has matched the
  journal to the file and the layouts. That comparing the journal's batch refuses another file, and
  accepts a copy, is only tested.
- **Lookups.** A lookup that goes by the journal reads the record with that number, from where the
  journal says that it is, and converts it if it hasn't moved. Any other lookup converts the record
  just if it finds no receipt for its two layouts. That a lookup goes by the journal whenever there
  is one, and tries again when a running conversion gets in its way, are only tested.
- **Protection.** The file isn't grown and no record moves until the step that marks it and makes it
  read-only has run and been synced. What that step sets, that the protection lasts until the last
  record has moved, that the permissions come back, and that a marked file is refused without its
  journal, are only tested.
- **Removing the journal.** Once records may have moved, a run only removes its journal if that says
  that the conversion has ended, and has just been matched to the file and the layouts. That this
  takes `--remove-journal`, and leaves the file's bytes and permissions the same, is only tested. A run
  that's beginning a conversion only takes that step once it has made a journal of its own.
- **Receipts.** That removal waits until one step has reported a receipt, or another has reported
  that nothing passes for an old record. No conversion begins, `check` reads no record, and a lookup
  with no journal converts none, if a receipt is found that names another layout than the old one.
  That those reports are true, that a finished file gets a receipt, and when that holds, are only
  tested.
- **Status.** It only gives progress from a journal that it has matched to the file. What it prints,
  and that a running conversion never looks like a mismatch, are only tested.
- No command but `convert` changes any file.

The limits of these proofs:
- **They're about one run at a time.** That the locks keep out a second run or a reader, and that
  runs with kills between them add up to the right file, are only tested.
- **They suppose that nothing else changes or replaces the file.** That two runs on different files
  of one name leave each other's journals alone is only tested.
- **Matching doesn't read the whole file.** It compares sizes, and checksums of the layouts and of a
  few samples of the file. What those checksums cover is only tested.
- **Some steps are only tested:** reading the command line, finding the journal, and reading back
  what it saved. So is that a resume, a lookup or `status` doesn't refuse a good file.

**Tested:** resuming and lookups after a simulated kill, power cut or disk error at each file
operation; resuming with no space to spare, or with a smaller batch; a batch that's written again
after a failed sync; lookups, a second conversion and another program's appends at each point of a
conversion; appends while a reservation is undone; records that are spoiled after the check, and
mended; resuming with another file, other layouts, a restored backup or a journal from any other
point of the conversion; the mark, the permissions and `status` after each of those faults, and
`status` at each point of a conversion; those faults with headers and trailers that are shorter and
longer than a batch; those faults, lookups, a second conversion and a file that's renamed or added
to as the journal is removed; a reader's lock, and a replaced file with a second run, at each point
of a conversion; a file that differs in each byte of a journaled batch; a rename after each fault;
random commands on a converted file, and random kinds and controls, against models; and real kills
of the built program, on 100 MB in test/kills.py and test/kinds.py, and on 5 GB in slow/huge.sh.
Users who aren't root, and file systems that keep no mark, no receipt or no permissions, are
simulated.

**Checked as it runs:** the journal's checksums, and that it matches the layouts, the file's size,
the place of any batch that it holds, and three samples of 4 KiB: each end of the unmoved records, and
the start of the moved ones. If the file keeps its size, a byte that converting has changed is sampled
too. A change elsewhere in the file that keeps its size isn't noticed once the reservation has begun,
unless it makes an unmoved record a misfit. Nor is an outdated journal whose samples happen to match,
as blank records may.

**Assumed:** the disk keeps what it has synced, and a power cut doesn't damage the bytes beside a
write, or leave garbage that passes for tags, amounts and endings. A copy-on-write file system, such
as Btrfs, can still run out of space after the reservation. The conversion then stops, and can be
resumed.
