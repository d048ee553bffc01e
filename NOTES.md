# Notes

## Open questions
- **How are the company's amounts written?** The spec gives no layout. Amounts are taken to be ASCII
  digits, with the signs, points and padding that README.md lists. Packed decimal, overpunched signs
  and EBCDIC aren't read as amounts, but a `text` field of unchanged width carries any bytes across.
- **Does the file have a header or a trailer?** It's taken to have neither: every record has the one
  layout.

## Rules that must always hold
1. No old record is overwritten until its contents are safe elsewhere.
2. Every amount keeps its exact value and its sign. Nothing is rounded or cut off.
3. If any record won't fit, or the space can't be reserved, the conversion never starts, and the
   file keeps its contents.
4. After a kill, a power cut or a disk error, the same command finishes the job, and the file is the
   same as if nothing had happened. No record is converted twice.
5. A lookup gives the right record at any moment, whether the conversion is running or has stopped.
