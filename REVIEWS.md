# Reviews

## 2027-01-08, at 3c1aa7f

One bug, and four gaps for the owner to decide.

### Bug: a refused `convert` deletes another conversion's journal, and strands its file

A corrected file is moved to the name while a first `convert` is still checking, and the job is run
again. Nothing is killed, and no option is given.

```sh
printf 'due amount 8 places=2\nending=lf\n' > old
printf 'due amount 8 places=3\nending=lf\n' > new
yes 00001250 | head -n 100000000 > f
yes 00000999 | head -n 65000000 > corrected
widen convert f old new &
sleep 1; mv corrected f
widen convert f old new; wait
```

The first run's check has to end while the second run is moving records. These sizes do that.

**Right:** the first run is refused and leaves the other's journal alone. The second finishes, or
can be resumed. A journal is never removed while it's needed, or if it doesn't match the file
(TICKET.md, and rule 10 in NOTES.md), and the same command always finishes the job (rule 4).

**Seen:** the first run exits with 1, saying `the space can't be reserved: f.widen: it already
exists`, and `f.widen` is gone. The second stops with 3, saying `f.widen: no such file or folder`.
`f` is left read-only, with 53,815,190 old records and 11,184,810 new ones, all valid in either
layout, and nothing records where they meet. `status` refuses it with `its journal f.widen is
missing`.

With records that grow, it happened in three runs of three, and `convert`, `lookup` and `check`
refused the file in the same words. If the second run has already finished, its journal is deleted
too, and `status` says `not begun` of a converted file that has no receipt.

### For the owner to decide

README.md or NOTES.md names each of these gaps, or warns against the step that leads to it. Each
gave a wrong result with exit code 0 and no warning. Here `old` is `id text 3`,
`due amount 6 places=2` and `ending=lf`, and `new` is the same with `places=3`. So `Ann001250` is
12.50, and should become `Ann012500`.

1. **A receipt is easily lost, and amounts are then multiplied by 10.** After
   `convert f old new --remove-journal` and `touch f`, `lookup f old new 1` prints `Ann125000`, and
   `convert f old new` writes that. No `touch` is needed if the second command has another new
   layout, such as one with a wider `id`, which a journal would have refused. Repeating a job of two
   steps, from 2 places to 3 and then to 4, turned 0.12 into 12.00. Should a file that has any
   receipt, and the same size and first 4 KiB, be refused unless the user says that it's a new one?
2. **A file that's parted from its journal is converted twice.** Without `--remove-journal` there's
   no receipt, so `convert f old new`, `mv f done` and `convert done old new` give `Ann125000`. A
   plain `cp` of a half-converted file converts to a mix of `Ann012500` and `Ann125000`. Should every
   finished conversion leave a receipt?
3. **Samples can match the wrong contents.** Convert 500 lines of `Ann000000` and then `Bo 001250`,
   and keep the journal. Write next month's file over it, the same but for `Bo 013000`.
   `convert f old new --remove-journal` prints `501 records converted` and converts nothing, so 130.00
   now reads as 13.000. Likewise, with `Bo 001250` amid 2,000 zero amounts, putting back an earlier
   copy of the journal converted it twice. Is that acceptable for files with long runs of zeros?
4. **Exit code 0 may be about a file that no longer has the name.** If `f` is renamed to `f.jan`
   just after the check, and a new `f` arrives, `convert` converts `f.jan` and exits with 0. README.md
   says to start billing then, but `f` still has old records. `status` does refuse it. Should
   `convert` fail here, as it does with `--remove-journal`?

### What held

- About 3,900 random files against a separate model, with every style of amount, several kinds,
  headers, trailers, sums, endings, no records, and records longer than a sample. About 12,000 runs
  had a kill, an I/O error or a full disk set for a random system call, with lookups and `status`
  after each. The final bytes, permissions and folder were right, with and without
  `--remove-journal`, and with and without root's power to ignore permissions.
- File names with control characters or bytes that aren't UTF-8, names near the length limit, `-`,
  closed standard streams, a limit on file size, and layouts from pipes or with a BOM or CRLF.
- A 1 GiB record, a control of 9,000 digits, and a layout of 20,000 fields, which took 0.5 seconds.
  One of 100,000 fields took 34 seconds, which seems too unlikely a layout to call a bug.
- `lookup` and `status` took about a millisecond beside a conversion running in memory, with batches
  from one record to 1 MB.

Not tried: real power cuts, other users, and file systems other than ext4 and tmpfs.

### What's called proved

`stet prove` still passed on a copy with all of these slips, so README.md no longer calls them
proved:
- `lookup` ignores a journal that it has found.
- `convert` takes the protection back just before it moves records.
- An ended conversion's journal is removed without `--remove-journal`.
- A receipt that the file system refused is reported as kept.
- `convert` takes a shared lock.
