# Notes

## Open questions about the spec
There are none.

## Rules that must always hold
1. Each sample in an outline's range is in exactly one column, and a column's minimum, maximum and sum are exactly those of its samples.
2. A pause shows as a gap and never as zeros, and recorded zeros never show as a gap.
3. Each sample in a search's range that's beyond a limit is counted in exactly one event, and no other sample is. Each peak and its time are exact.
4. An event with no `edge` mark is whole: no sample in a pause or outside the range could have joined it.
5. An outline reads raw samples only at the edges of its columns. A search reads them only at the ends of its range, and from blocks that hold a sample that's beyond.
6. Every answer is the one that a single first import of the same input would give, even if that input was appended in batches or replaced an older recording.
7. A batch that's cut off anywhere but at the end of a line is refused, and adds nothing.
8. An import, with or without `--replace`, or an append that fails or is cut off leaves the recording as it was, or else complete.
9. Only `--replace` gives up saved samples. A plain import never replaces a recording, an append never destroys samples that an earlier command saved, whether it succeeds or fails, and no command destroys samples just because their catalog is missing.
10. A change to one recording never alters another.
11. A damaged recording never gives a wrong outline or a wrong list of events, and `verify` finds the damage.

## Other rules
These are the ones that neither SPEC.md nor README.md gives.

### Input
- Times are whole nanoseconds, from 0 up to about 292 years, so Unix times work. A finer time, a rate above 1 GHz and a column narrower than a nanosecond are refused.
- A time that's halfway between two ticks goes to the later one.
- A channel's rate never changes until the recording is replaced, though a later line may repeat it.
- A channel's name is one word with no `#` or control characters. Names are compared byte for byte, and channels are listed in the order that they first appeared.
- Byte-order marks before a line's first word are ignored. One with no newline after it still counts as a line that was cut off.
- A line is refused if it has a CR between two words, even in a comment.
- One sample in any channel is enough for `--replace`. Input with none is refused even if there's no recording yet.

### Outlines and searches
- The time before a channel's first sample, and after its last, is a gap.
- A search's `--below` may equal its `--above`. One that's greater is refused before the recording is opened.
- For the `edge` mark, a tick before time 0 is outside the range.
- With `--worst`, only the events that are listed decide a table's widths and decimal places.

### Damage
- An outline or a search only notices damage in the blocks that it reads. It then stops, having printed only the channels before the damaged one.
- An append is refused with exit code 3 if the catalog's last block is damaged, since that's how another recording's catalog looks. Damage elsewhere doesn't stop it.
- A folder with no catalog is also a damaged recording if it has blocks in `overview.blocks.pending`, or blocks that an import left when it was killed before imports wrote drafts. Remove the files of blocks, or give `--replace`, to import there.

### What's left in the folder
- A refused import that found no recording leaves its folder behind, with an empty block file. Any import that failed or was killed may leave drafts, which the next one to succeed removes.
- An append frees what a killed replacement left. But it keeps `overview.blocks.pending` unless the catalog points there, or `overview.catalog.staged` shows that it never took effect.
- An append and `--replace` remove the hidden files, such as `.overview.blocks.1b6221492293e3b2.saving~`, that killed saves of the recording's own files left. Both do so even if their input is then refused.

### Other commands, and links
- Imports and appends to one recording wait their turn. `outline`, `find` and `verify` never wait, and see the last change that was completed. One that has opened a recording goes on reading it, even if it's replaced.
- A command stays with the folder that it opened, even if that's renamed or a link to it is changed. But a change fails if either file is moved meanwhile, or another is moved or copied over it. `--replace` goes by the block file's size and time, so `touch` fails it too.
- The folder may be reached through a symbolic link, but its two files can't be such links, even to be replaced.
- If the block file has another hard link, as after `cp -al`, the next append begins by copying it, which takes time and space.
