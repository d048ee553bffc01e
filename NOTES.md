# Notes

## Open questions
None.

## Rules that must always hold
1. No old record is overwritten until its contents are safe elsewhere.
2. Every amount keeps its exact value and its sign. Nothing is rounded or cut off.
3. If any record won't fit, or the space can't be reserved, the conversion never starts, and the
   file keeps its contents.
4. After a kill, a power cut or a disk error, the same command finishes the job, and the file is the
   same as if nothing had happened, in its bytes and its permissions. No record is converted twice.
5. A lookup gives the right record at any moment, whether the conversion is running or has stopped.
6. Where marks are kept, a half-converted file is never taken for an unconverted one, whatever its
   name and wherever the run was killed.
7. `status` changes nothing, never waits for a running conversion, and never reports a mismatch
   because one is running.
8. No conversion starts unless every control agrees with the records, and in the converted file each
   still does.
9. Every record keeps its number and its kind, and is converted by that kind's fields.
10. A journal is never removed while it's needed to finish the conversion, or if it doesn't match the
    file and the layouts.
11. The converted file has the same bytes and permissions with `--remove-journal` as without it.
12. Where receipts are kept, an unchanged converted file is never taken for old records, whatever
    its name and wherever the run was killed.
13. No run writes one file's records into another, or removes or changes another conversion's
    journal.

A header and a trailer are records, so all of these hold for them, whatever their lengths.

## Other rules
- A field may get narrower, or lose decimal places, if every record loses only padding or zeros.
- An amount of all spaces stays all spaces. It isn't a zero.
- A negative zero stays negative, so it doesn't fit an unsigned field.
- An old amount may be padded with spaces or zeros, whatever its `pad` says, and a positive one may
  have `+` or a space for its sign. A new leading or trailing sign is always `+` or `-`.
- Widths count bytes, and a record can have at most 1 GiB, since it has to fit in memory.
- A kind's length includes its tag and its ending.
- The header and the trailer are known by their places, so their tags may be the same as any other.
- A control's names keep their order in both layouts, so `counts=bill,fee` isn't `counts=fee,bill`.
- A control that names a `KIND.FIELD` that could be two fields, because of dots in their names, is a
  mistake in the layout.
- The first 20 misfits are listed, and the rest are counted. Every control that disagrees is listed.
- What the records come to is shown with more decimal places than its control has, if it needs them.
- Controls aren't compared again once a record has moved, so they don't stop a resume after a record
  was mended to another amount.
- A file system that can't allocate space in advance counts as having no space.
- A symbolic link, or a file with several hard links, is refused unless its journal is beside it,
  since a conversion may have begun under another name.
- `convert` refuses a file that another program has locked, by `flock` or on any part by `fcntl`, or,
  where Linux can tell, has open for writing. It holds both kinds of lock while it runs.
- What another program appends during a conversion is kept, and the conversion stops until it has
  been moved elsewhere. Two kinds can be lost, before any record has moved: nothing but NUL bytes,
  which look like reserved space, and an append at the instant that a reservation is cut off.
- Garbage that a power cut leaves in the reserved space is taken for such an append, and is cut off
  by hand.
- A begun conversion isn't reversible: once a record has moved, the only way is forward.
- A mismatch between the file and its journal has no override.
- A record that's changed so that it no longer fits stops the conversion until it's mended.
- Anything at the journal's name that can't be read, such as a dangling link, stops every command.
- `FILE.widen-draft` is the program's own name, and a new conversion or `--remove-journal` removes
  a file that has it, unless another run is writing that.
- While a run has a journal or its draft, another file at that name can't be converted.
- An earlier version refuses this one's journals.
- A resume may use a smaller batch than the conversion began with, but not a larger one, and a batch
  that's already in the journal moves whole. If no record could have moved yet, a resume starts over,
  with a new check, during which the file is as it was and has no protection.
- A file that was read-only before its conversion, or has been made so since it finished, isn't made
  writable: `convert` exits with 3, even just to remove the journal, unless it's run by root.
- If the permissions were taken away, only a user who may change them can end the conversion, unless
  they've been put back by hand. For anyone else `convert` exits with 3.
- `check` refuses a file that has a journal.
- If a converted file's size or first 4 KiB change, `convert`, `lookup` and `status` refuse it while
  the journal is there, as they do a marked file beside a finished journal. If the file kept
  its size, one other byte is watched too.
- If the file is changed, renamed or replaced as its conversion ends, `--remove-journal` keeps the
  journal and fails.
- If a file can't have a receipt, and any of it would pass for an old record, `--remove-journal`
  keeps the journal, and that has no override.
- A converted file that has only been touched counts as next month's.
- A receipt holds until the file's size, time of modification or first 4 KiB change. Given its two
  layouts, `convert` moves nothing, makes no journal and prints its usual line. `status` ignores it.
- A file with no room for a receipt counts as one that can't have one, and `convert` warns of it.
- If a further conversion is undone, the file gets its receipt back.
- To a receipt, as to a journal, a layout with a field renamed is another layout.
- `lookup` prints the record's bytes as they are, and adds no line ending.
