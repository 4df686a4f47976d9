# Notes

## Open questions about the spec
- Should an append be refused whenever the block file has blocks that the catalog doesn't use? The wrong catalog leaves those, but so can a power cut, or an append that an earlier version was running when it was killed, and often nothing tells them apart. Those have to be simple to rerun, so for now the append keeps the blocks, warns and goes on. If the catalog was wrong, its batch is then only in that catalog.

## Rules that must always hold
1. A column's minimum, maximum and sum are exactly those of the samples that it covers.
2. No spike is lost or counted twice: each sample in the range is in exactly one column.
3. A pause shows as a gap and never as zeros, and recorded zeros never show as a gap.
4. Appending in batches gives the same answers as importing everything at once.
5. An import, with or without `--replace`, or an append that fails or is cut off leaves the recording as it was, or else complete.
6. A damaged recording never gives a wrong outline or a wrong list of events, and `verify` finds the damage.
7. An outline reads raw samples only at the edges of its columns.
8. A change to one recording never alters another.
9. A batch that's cut off anywhere but at the end of a line is refused, and adds nothing.
10. No command destroys the samples of a recording just because its catalog is missing.
11. Each sample in a search's range that's beyond a limit is counted in exactly one event, and no other sample is. Each peak and its time are exact.
12. A search reads raw samples only at the ends of its range, and from blocks that hold a sample that's beyond.
13. Once a recording has been replaced, every answer is the one that a first import of the same input would give.
14. Without `--replace`, an import never replaces a recording.
15. An append never destroys samples that an earlier command saved, whether it succeeds or fails.
16. An event with no `edge` mark is whole: no sample in a pause or outside the range could have joined it.

## Other rules
- A time goes to the nearest tick of its channel's clock, and to the later one in a tie.
- A pause can't be filled in later, and there are no times before 0.
- A batch needn't give a time.
- Times are whole nanoseconds, up to about 292 years, so Unix times work. A finer time, a rate above 1 GHz and a column narrower than a nanosecond are refused.
- A channel's rate never changes until the recording is replaced, though a later line may repeat it.
- A channel's name is one word with no `#` or control characters. Names are compared byte for byte, and channels are listed in the order that they first appeared.
- Byte-order marks before a line's first word are ignored. One with no newline after it still counts as a line that was cut off.
- A line is refused if it has a CR between two words, even in a comment.
- The time before a channel's first sample, and after its last, is a gap.
- `--replace` also replaces a recording that has lost its catalog, but only once the input has been accepted.
- With `--replace`, input that only names channels holds no samples. It's refused even if there's no recording yet. One sample in any channel is enough.
- A refused import that found no recording leaves its folder behind, with an empty block file. Any import that failed or was killed may leave drafts, which the next one to succeed removes. An append also frees what a replacement left, but keeps `overview.blocks.pending` unless `overview.catalog.staged` shows that it never took effect.
- `--replace` also removes the hidden files, such as `.overview.blocks.1b6221492293e3b2.saving~`, that killed saves of the recording's own files left. So does an append. Both do so even if their input is then refused.
- What an import left when it was killed, before imports wrote drafts, counts as a damaged recording if its block file isn't empty. Remove that file, or give `--replace`, to try again.
- A replacement that's killed at its very end may leave `overview.blocks.pending`. If the catalog is then lost, that file counts as a block file, so the recording is damaged.
- Imports and appends to one recording wait their turn. An append also waits for one that began before the files were moved to its folder. `outline`, `find` and `verify` never wait, and see the last change that was completed. One that has opened a recording goes on reading it, even if it's replaced.
- A command stays with the folder that it opened, even if that's renamed or a link to it is changed. A change fails if either file is moved meanwhile, or another is moved or copied over it, and leaves that one as it is. `--replace` goes by the block file's size and time, so `touch` fails it too.
- The folder may be reached through a symbolic link, but its two files can't be such links, even to be replaced.
- An append is refused with exit code 3 if the catalog's last block is damaged, since that's how another recording's catalog looks. Damage elsewhere doesn't stop it.
- If the block file has another hard link, as after `cp -al`, the next append begins by copying it, which takes time and space.
- An outline or a search only notices damage in the blocks that it reads. It then stops, having printed only the channels before the damaged one.
- A search's `--below` may equal its `--above`. One that's greater is refused before the recording is opened.
- For the `edge` mark, a tick before time 0 is outside the range.
- With `--worst`, only the events that are listed decide a table's widths and decimal places.
