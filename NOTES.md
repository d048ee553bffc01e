# Notes

## Open questions
None.

## Rules that must always hold
1. No old record is overwritten until its contents are safe elsewhere.
2. Every amount keeps its exact value and its sign. Nothing is rounded or cut off.
3. Every record keeps its number and its kind, and is converted by that kind's fields.
4. If any record won't fit, a control disagrees with the records, or the space can't be reserved, the
   conversion never starts, and the file keeps its contents. In a converted file, each control still
   agrees.
5. After a kill, a power cut or a disk error, the same command finishes the job, and no record is
   converted twice. The file ends with the same bytes and permissions whether or not it was
   interrupted, and with or without `--remove-journal`.
6. A lookup gives the right record at any moment, whether the conversion is running or has stopped.
7. `status` changes nothing, never waits for a running conversion, and never reports a mismatch
   because one is running.
8. Where marks and receipts are kept, neither a half-converted file nor an unchanged converted one is
   ever taken for old records, whatever its name and wherever the run was killed. The first only
   needs its mark, and the second its receipt.
9. No run writes one file's records into another, or changes or removes a journal that's another
   conversion's or doesn't match the file and the layouts. Nor does it remove one that's needed to
   finish the conversion.

A header and a trailer are records, so all of these hold for them, whatever their lengths.

## Other rules

### Layouts and records
- A field may get narrower, or lose decimal places, if every record loses only padding or zeros.
- An amount of all spaces is blank, and isn't a zero.
- A negative zero stays negative, so it doesn't fit an unsigned field.
- An old amount may be padded with spaces or zeros, whatever its `pad` says, and a positive one may
  have `+` or a space for its sign. A new leading or trailing sign is always `+` or `-`.
- Widths count bytes, and a record can have at most 1 GiB, since it has to fit in memory.
- A kind's length includes its tag and its ending.
- The header and the trailer are known by their places, so their tags may be the same as any other.
- A control's names keep their order in both layouts, so `counts=bill,fee` isn't `counts=fee,bill`.
- A control that names a `KIND.FIELD` that could be two fields, because of dots in their names, is a
  mistake in the layout.
- To a journal or a receipt, a layout with a field renamed is another layout.

### Output
- The first 20 misfits are listed, and the rest are counted. Every control that disagrees is listed.
- What the records come to is shown with more decimal places than its control has, if it needs them.
- `status` only says finished once the file's mark is empty and its permissions are back.
- `lookup` prints the record's bytes as they are, and adds no line ending.

### Starting and resuming
- An `fcntl` lock on any part of the file stops `convert`.
- A file system that can't allocate space in advance counts as having no space.
- A begun conversion isn't reversible: once a record has moved, the only way is forward.
- If no record could have moved yet, a resume starts over, with a new check, during which the file is
  as it was and has no protection.
- A resume can't use a larger batch than the conversion began with, and a batch that's already in the
  journal moves whole.
- Controls aren't compared again once a record has moved, so they don't stop a resume after a record
  was mended to another amount.
- What another program appends is kept, except for two kinds that can be lost before any record has
  moved: nothing but NUL bytes, which look like reserved space, and an append at the instant that a
  reservation is cut off.
- Garbage that a power cut leaves in the reserved space is taken for an append, and is cut off by hand.

### The journal
- Anything at the journal's name that can't be read, such as a dangling link, stops every command.
- `FILE.widen-draft` is the program's own name, and a new conversion or `--remove-journal` removes
  a file that has it, unless another run is writing that.
- While a run has a journal or its draft, another file at that name can't be converted.
- The samples are each end of the unmoved records, and the start of the moved ones. If the file keeps
  its size, a byte that converting has changed is sampled too.
- A run whose file is renamed or replaced before its journal is made is refused. If that happens
  later, the journal stays.
- A finished journal doesn't match a file that's marked.
- If the file is changed, renamed or replaced as its conversion ends, `--remove-journal` keeps the
  journal and fails.
- No option overrides a mismatch, or removes a journal that's kept for want of a receipt.
- Versions from before journals held the layouts refuse this one's journals.

### Permissions and receipts
- A file that was read-only before its conversion, or has been made so since it finished, isn't made
  writable: `convert` exits with 3, even just to remove the journal, unless it's run by root. Once a
  conversion has finished, `convert` leaves the file's permissions alone.
- If the permissions were taken away, only a user who may change them can finish the conversion,
  unless they've been put back by hand. For anyone else `convert` exits with 3.
- A receipt holds until the file's size, time of modification or first 4 KiB change.
- Given a receipt's two layouts and no journal, `convert` just prints its line, and `lookup` reads the
  record as it is. Otherwise, and always for `check`, the old layout has to be the file's own.
- A file with no room for a receipt counts as one that can't keep one.
- If a further conversion is undone, the file gets its receipt back.
