# Reviews

## 2027-01-08, at 3c1aa7f

One bug, and four gaps for the owner to decide.

### Bug: a refused `convert` deletes another conversion's journal, and strands its file

A corrected file is moved to the name while a first `convert` is still checking, and the job is run
again. Nothing is killed, and no option is given.

```sh
printf 'due amount 8 places=2\nending=lf\n' > old
printf 'due amount 8 places=3\nending=lf\n' > new
yes 00001250 | head -n 100000000 > f
yes 00000999 | head -n 65000000 > corrected
widen convert f old new &
sleep 1; mv corrected f
widen convert f old new; wait
```

The first run's check has to end while the second run is moving records. These sizes do that.

**Right:** the first run is refused and leaves the other's journal alone. The second finishes, or
can be resumed. A journal is never removed while it's needed, or if it doesn't match the file
(TICKET.md, and rule 10 in NOTES.md), and the same command always finishes the job (rule 4).

**Seen:** the first run exits with 1, saying `the space can't be reserved: f.widen: it already
exists`, and `f.widen` is gone. The second stops with 3, saying `f.widen: no such file or folder`.
`f` is left read-only, with 53,815,190 old records and 11,184,810 new ones, all valid in either
layout, and nothing records where they meet. `status` refuses it with `its journal f.widen is
missing`.

With records that grow, it happened in three runs of three, and `convert`, `lookup` and `check`
refused the file in the same words. If the second run has already finished, its journal is deleted
too, and `status` says `not begun` of a converted file that has no receipt.

### For the owner to decide

README.md or NOTES.md names each of these gaps, or warns against the step that leads to it. Each
gave a wrong result with exit code 0 and no warning. Here `old` is `id text 3`,
`due amount 6 places=2` and `ending=lf`, and `new` is the same with `places=3`. So `Ann001250` is
12.50, and should become `Ann012500`.

1. **A receipt is easily lost, and amounts are then multiplied by 10.** After
   `convert f old new --remove-journal` and `touch f`, `lookup f old new 1` prints `Ann125000`, and
   `convert f old new` writes that. No `touch` is needed if the second command has another new
   layout, such as one with a wider `id`, which a journal would have refused. Repeating a job of two
   steps, from 2 places to 3 and then to 4, turned 0.12 into 12.00. Should a file that has any
   receipt, and the same size and first 4 KiB, be refused unless the user says that it's a new one?
2. **A file that's parted from its journal is converted twice.** Without `--remove-journal` there's
   no receipt, so `convert f old new`, `mv f done` and `convert done old new` give `Ann125000`. A
   plain `cp` of a half-converted file converts to a mix of `Ann012500` and `Ann125000`. Should every
   finished conversion leave a receipt?
3. **Samples can match the wrong contents.** Convert 500 lines of `Ann000000` and then `Bo 001250`,
   and keep the journal. Write next month's file over it, the same but for `Bo 013000`.
   `convert f old new --remove-journal` prints `501 records converted` and converts nothing, so 130.00
   now reads as 13.000. Likewise, with `Bo 001250` amid 2,000 zero amounts, putting back an earlier
   copy of the journal converted it twice. Is that acceptable for files with long runs of zeros?
4. **Exit code 0 may be about a file that no longer has the name.** If `f` is renamed to `f.jan`
   just after the check, and a new `f` arrives, `convert` converts `f.jan` and exits with 0. README.md
   says to start billing then, but `f` still has old records. `status` does refuse it. Should
   `convert` fail here, as it does with `--remove-journal`?

### What held

- About 3,900 random files against a separate model, with every style of amount, several kinds,
  headers, trailers, sums, endings, no records, and records longer than a sample. About 12,000 runs
  had a kill, an I/O error or a full disk set for a random system call, with lookups and `status`
  after each. The final bytes, permissions and folder were right, with and without
  `--remove-journal`, and with and without root's power to ignore permissions.
- File names with control characters or bytes that aren't UTF-8, names near the length limit, `-`,
  closed standard streams, a limit on file size, and layouts from pipes or with a BOM or CRLF.
- A 1 GiB record, a control of 9,000 digits, and a layout of 20,000 fields, which took 0.5 seconds.
  One of 100,000 fields took 34 seconds, which seems too unlikely a layout to call a bug.
- `lookup` and `status` took about a millisecond beside a conversion running in memory, with batches
  from one record to 1 MB.

Not tried: real power cuts, other users, and file systems other than ext4 and tmpfs.

### What's called proved

`stet prove` still passed on a copy with all of these slips, so README.md no longer calls them
proved:
- `lookup` ignores a journal that it has found.
- `convert` takes the protection back just before it moves records.
- An ended conversion's journal is removed without `--remove-journal`.
- A receipt that the file system refused is reported as kept.
- `convert` takes a shared lock.

## 2027-01-08, at 4635747

A second look, where the review above didn't go. Two more bugs, and two more gaps for the owner. The
code hasn't changed since that review, so its bug is still open too.

### Bug 1: a resume overwrites a different file with the journal's records, and exits with 0

A corrected file is moved to the name during a conversion. The run stops with 3, and the same command
is run again, as README.md says to do. The two files have the same size, and no record in common.

```sh
printf 'due amount 8 places=2\nending=lf\n' > old
printf 'due amount 8 places=3\nending=lf\n' > new
yes 00001250 | head -n 1800000 > f
yes 00000999 | head -n 1800000 > corrected
widen convert f old new &
until widen status f | grep -q 'unfinished: 0'; do :; done
mv corrected f; wait
widen convert f old new
uniq -c f
```

**Right:** the second run exits with 1, saying that the file doesn't match its journal, and leaves
both alone. It does so if the file is replaced a little earlier or later. The corrected records
aren't safe anywhere else, so they mustn't be overwritten (SPEC.md, and rule 1 in NOTES.md).

**Seen,** in ten runs of ten: it prints `1,800,000 records converted`, and exits with 0. Every record
is `00012500`, from the file that was replaced, and the corrected amounts of 9.99 are gone for good.
With the `mv` at a random moment of the first run, that happened in 40 runs of 100.

It also happens if the first run is killed as it writes its only batch, and the file is replaced at
any time afterward. `status` then accepts the other file, `lookup` prints a record that isn't in it,
and `--remove-journal` removes a journal that was never that file's (TICKET.md, and rule 10). With
records that grow, it happens to a file that has the converted size.

README.md warns that a change outside the samples isn't noticed, but here a file that differs in
every record, at both ends, is accepted. That takes a file of at most one batch, 16 MiB by default.
A larger one can lose a correction too: in 3,000,000 records, a corrected last record was silently
put back.

### Bug 2: `convert` changes a file that another program has locked with `fcntl`

With the layouts above, a program that only reads takes a POSIX lock, and adds up the amounts.

```sh
rm -f f f.widen; yes 00001250 | head -n 1000000 > f
python3 - <<'END'
import fcntl, os
f = open("f"); fcntl.lockf(f, fcntl.LOCK_SH)
total = sum(int(f.readline()) for _ in range(500000))
print(os.system("widen convert f old new"), total + sum(map(int, f)))
END
```

**Right:** `convert` exits with 1, saying that the file is in use, and the total is 1250000000.
NOTES.md says "`convert` refuses a file that another program has locked", and it does refuse a
reader's shared `flock`.

**Seen:** `convert` converts the file and exits with 0. The reader still holds its lock, but gets
old records and then new ones, and its total is 6868002500. A lock taken with `F_OFD_SETLK` is
ignored too.

### For the owner to decide

5. **A writer that opens the file during the check can lose its record, or spoil others.** It seeks
   to the end, with no `O_APPEND`, and writes one record later. Written as records began to move, that
   record vanished. Written after the conversion, it overwrote parts of two records in the middle of
   the file. Both times `convert` exited with 0, and `status` said finished. README.md says to stop
   writers, but NOTES.md lists only two other kinds of append that can be lost. Should `convert` also
   refuse a file that has been opened for writing since it started?
6. **`--remove-journal` can leave a file that's then refused.** After `convert f old new` and
   `ln f backup`, a run with the option removes the journal and exits with 0. `check f new new`,
   `lookup` and a repeated `convert` then exit with 1, because of the hard link. NOTES.md has that
   rule, but TICKET.md says that the first two work with no step by hand. No data is lost. Which
   should give way?

### What held

- Conversions begun by four earlier versions (0094b88, bdea80b, e4a5e1a and 48f92d4), killed at each
  sync, and then looked up, finished and cleared up by this one.
- After a kill at each sync: a journal that's cut short or has a flipped bit, a file that's cut
  short, and another file in its place. Apart from bug 1, each was refused or finished rightly.
- 2,520 runs with SIGINT, SIGTERM, SIGHUP or one of seven errors, such as EINTR, EDQUOT and ESTALE,
  set for one system call, and then a resume. Two left a converted file marked, and refused from
  then on. In both, one read of the mark said "not supported" on a file system that keeps marks, which
  seems too unlikely to call a bug.
- 600 rounds of four `convert`s at once, with and without the option, beside 21,600 calls of `lookup`
  and `status`.
- Set-ID and sticky bits, ACLs, another owner and group, a lease, times from 1901 to 2446, a file
  with no room for a receipt, pipes and devices as the file, and odd numbers and options.
- 2 million records with a count and a sum over every kind took 1.6 seconds with 20 kinds, and 11
  with 200.

Not tried: real power cuts, running as another user, and file systems other than ext4. This review
didn't go through what README.md calls proved, since the one above did.
