# Reviews

## 2027-01-07, at 26147c4: one bug

### Bug: `--replace` can leave a hidden copy of the old samples behind

It happens if an append to a hard-linked recording was stopped, by Ctrl-C, SIGTERM or SIGKILL, while it was copying the block file.

```sh
python3 -c "
print('v 25600Hz')
for s in range(3600): print('v' + ' 1000 -1000' * 12800)" | overview import run
cp -al run backup
echo 'v 1' | timeout -s INT 0.1 overview append run   # has to exit with 124; if not, start over with a shorter time
echo 'v 4Hz 1 2 3' | overview import run --replace
echo 'v 4Hz 1 2 3' | overview import first
du -sh run first; ls -A run
```

**The right answer:** `run` takes 8 KB, as `first` does, and has the same two files. The ticket says "The old samples' disk space is freed, so the recording takes no more room than a first import of that input would", and README.md says "The recording's files are those of a first import".

**What it did:** the replacement exited with 0 and printed nothing, but `run` took 113 MB. It still had `.overview.blocks.1b6221492293e3b2.saving~`, with 117,702,656 bytes of the old samples. That file can be as large as the old recording, and a plain `ls` doesn't show it. It was still there after a second `--replace` and an append. The recording's answers were right, and `backup` was unharmed.

### For the owner to decide

1. **With the wrong catalog, an append destroys samples and says nothing.** Import 5,000 samples as `a`, and 3 as `b`. Mislay `a`'s catalog, and put `b`'s in its place by mistake. `verify a` calls it intact, with 3 samples. Then `append a`, even with no input, exits with 0 and cuts the block file from 8,250 bytes to none, so the right catalog no longer helps. An older copy of `a`'s own catalog loses the later samples in the same way. The rules only protect a recording whose catalog is missing. Should they cover this too?
2. **`--worst` with a very large K takes minutes.** README.md says that it searches twice for every 131,072 rows, so the time grows with K times the number of events. An hour of noise at 25,600 Hz with 4.4 million events is listed in 1.4 s, but takes 50 s with `--worst 10000000`. With 23 million events it's listed in 7 s, but `--worst 100000000` had printed nothing when I stopped it after 5 minutes. Is the small memory worth that?
3. **A change that exits with 2 may have been made.** If the disk fails at an append's last sync, the samples are in, but the message is only `"run/overview.catalog": the system reported an error`. If the batch has no times, trying again would record it twice. A replacement that fails in its last steps says the same, with the old recording already gone. Rule 5 in NOTES.md allows both. Should the message say that the change was made?

### What I tried, and found nothing else in

- About 500 random recordings against a separate model with exact fractions, with ten outlines and ten searches each. They had rates from 1/86400 Hz to 1 GHz, Unix times, pauses, samples of every width, ties, `--join` and `--worst`. Each replaced an old recording, and had the same files as four batches did.
- 1,430 kills and disk errors, one at each file call of an import, an append and a replacement. They began from no recording, or one that was whole, hard-linked, pending or damaged in four ways. Each left the old recording or the new, and was then replaced.
- 600 flipped bits and cut files. `verify` found each, and no outline or list of events was wrong.
- Odd numbers, spaces, names, comments and line endings, the latest time, and wrong command lines.
- Standard input that's closed, partly read or interrupted; one core; a folder behind a link; one recording inside another; and an outline piped back in.
- Four writers at once, and 3,000 runs of `verify` beside replacements.
- 500,000 channels, 3 million pauses, and 20 million samples on one line. No command took 2 s.

I didn't try real power cuts, a full disk, or file permissions.
