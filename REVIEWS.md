# Reviews

## 2027-01-07, second review, at 3c9e003: three bugs

The code is the same as in the review below, whose bug and questions are still open. The steps here use this helper, and each starts in an empty folder:

```sh
ramp() { echo "v 100Hz $(seq -s ' ' $1 $2)"; }
```

### Bug 1: an append that fails can destroy samples that another append has saved

It happens if a recording's files are moved to another folder while an append waits for input, as from a live logger, and are then appended to there.

```sh
ramp 1 5000 | overview import run
(sleep 2; ramp 5001 9000) | overview append run &
sleep 1; mkdir day1; mv run/* day1/
ramp 20001 24000 | overview append day1   # exits with 0
overview verify day1                      # intact: 9,000 samples
wait; overview verify day1
```

**The right answer:** the waiting append fails, and `day1` stays intact with 9,000 samples. NOTES.md says that a change fails if the block file is moved, that one which fails leaves the recording as it was (rule 5), and that a change to one recording never alters another (rule 8).

**What it did:** the waiting append exited with 3, "the block file is missing". Then `verify day1` found four damaged blocks, from 40.96 to 81.92 s. Those 4,096 samples are lost, and 904 of them date from the import. A refused batch does it too: with `printf 'v 1'` in place of `ramp 5001 9000`, the append exits with 1 and `day1`'s block file shrinks from 16,502 bytes to 8,250. After that `day1` refuses every append.

### Bug 2: an append exits with 0 and leaves a damaged recording, if one was copied into its folder meanwhile

```sh
ramp 1 5000 | overview import run
ramp 10001 30000 | overview import other
(sleep 2; ramp 5001 9000) | overview append run &
sleep 1; cp other/* run/
overview verify run                       # intact: 20,000 samples
wait $!; echo $?; overview verify run
```

**The right answer:** the append fails, and `run` stays intact with 20,000 samples. NOTES.md says "A change fails if the block file is moved meanwhile, or another recording's is put in its place". With `mv` in place of `cp`, that's what happens.

**What it did:** the append printed nothing and exited with 0. Then `verify` found four damaged blocks, from 0 to 40.96 s, and the folder held neither recording whole. Restoring an older backup of `run` itself with `cp` ends in the same way.

### Bug 3: an input file is refused if it's a link that's kept in the recording's folder

```sh
echo 'v 4Hz 1 2 3' > export.txt
mkdir run; ln -s ../export.txt run/export.txt
overview import run run/export.txt
```

**The right answer:** it imports three samples, as it does with `< run/export.txt`, or with the same link in any other folder. The file is readable, the ticket says that the owner keeps their own files in this folder, and NOTES.md only rules out links for the recording's two files.

**What it did:** it exited with 2, `"run/export.txt": access is denied`, after a paragraph that tells the user to edit package.stet. `append` and `--replace` do the same, and so does a path through a linked folder, such as `run/raw/in.txt`.

### For the owner to decide

1. **Appends that wait don't go in the order that they were started.** I held one append open, and started three more, half a second apart, with `v 2`, `v 3` and `v 4`. In four of five tries they were recorded in another order, such as 3, 4, 2, and all exited with 0. If the batches have times, one that's overtaken is refused and leaves a pause that can't be filled, as happened in three of five. Should "wait their turn" in NOTES.md mean first come, first served?
2. **`--replace` gives up a whole recording for the output of an exporter that crashed.** `(echo 'v 4Hz 1'; exit 1) | overview import run --replace` exits with 0 and leaves one sample. Rule 9 allows a cut at the end of a line, but with `--replace` it costs the old samples. Should README.md advise exporting to a file first?
3. **`--replace` can't mend a catalog that's on a bad sector.** With each read of the catalog failing with EIO, it exits with 2, "the system reported an error". An unreadable block file is replaced. Does the ticket's "a damaged recording is replaced like any other" cover this?
4. **A long wait prints poor advice.** A `--replace` that waited 12 s for an append printed "waiting for the lock on run: end the run that has it", and something about WASI, and then succeeded. The ticket says that it prints nothing when it succeeds, and ending that other run would drop its batch. A waiting append prints the same.

### What I tried, and found nothing else in

- 300 untidy inputs of over 3.4 MB, which is enough to be shared among the cores. They had numbers for names, samples in long comments, tabs, padding, byte-order marks and 64-bit samples. A pipe that was fed in odd pieces gave the same files. Outlines of up to 30,000 columns, and searches, matched a separate model. So did recordings begun by the builds at 76fccdc and 36b39df.
- 480 large appends with bad lines, on one to four busy cores, and 800 outlines of a recording with a damaged block.
- 144 large changes with a full disk, a quota or a failed sync injected. Also limits on file size and open files, a full standard output, and read-only or private files and folders.
- Input from a named pipe, a terminal, a reset socket, a pipe that's silent for 400 s, and a file that grows or is cut short. Odd paths, and odd spellings of `--replace`.
- 4.4 billion samples in a 4.7 GB block file, a 400 MB catalog, and 20 million lines of one sample. The slowest command took 52 s, for a search in which all 4.4 billion were beyond. The large catalog took up to 2.7 GB of memory.

I didn't try real power cuts, a disk that's really full, a second user, or network and FAT disks.

## 2027-01-07, at 26147c4: one bug

### Bug: `--replace` can leave a hidden copy of the old samples behind

It happens if an append to a hard-linked recording was stopped, by Ctrl-C, SIGTERM or SIGKILL, while it was copying the block file.

```sh
python3 -c "
print('v 25600Hz')
for s in range(3600): print('v' + ' 1000 -1000' * 12800)" | overview import run
cp -al run backup
echo 'v 1' | timeout -s INT 0.1 overview append run   # has to exit with 124; if not, start over with a shorter time
echo 'v 4Hz 1 2 3' | overview import run --replace
echo 'v 4Hz 1 2 3' | overview import first
du -sh run first; ls -A run
```

**The right answer:** `run` takes 8 KB, as `first` does, and has the same two files. The ticket says "The old samples' disk space is freed, so the recording takes no more room than a first import of that input would", and README.md says "The recording's files are those of a first import".

**What it did:** the replacement exited with 0 and printed nothing, but `run` took 113 MB. It still had `.overview.blocks.1b6221492293e3b2.saving~`, with 117,702,656 bytes of the old samples. That file can be as large as the old recording, and a plain `ls` doesn't show it. It was still there after a second `--replace` and an append. The recording's answers were right, and `backup` was unharmed.

### For the owner to decide

1. **With the wrong catalog, an append destroys samples and says nothing.** Import 5,000 samples as `a`, and 3 as `b`. Mislay `a`'s catalog, and put `b`'s in its place by mistake. `verify a` calls it intact, with 3 samples. Then `append a`, even with no input, exits with 0 and cuts the block file from 8,250 bytes to none, so the right catalog no longer helps. An older copy of `a`'s own catalog loses the later samples in the same way. The rules only protect a recording whose catalog is missing. Should they cover this too?
2. **`--worst` with a very large K takes minutes.** README.md says that it searches twice for every 131,072 rows, so the time grows with K times the number of events. An hour of noise at 25,600 Hz with 4.4 million events is listed in 1.4 s, but takes 50 s with `--worst 10000000`. With 23 million events it's listed in 7 s, but `--worst 100000000` had printed nothing when I stopped it after 5 minutes. Is the small memory worth that?
3. **A change that exits with 2 may have been made.** If the disk fails at an append's last sync, the samples are in, but the message is only `"run/overview.catalog": the system reported an error`. If the batch has no times, trying again would record it twice. A replacement that fails in its last steps says the same, with the old recording already gone. Rule 5 in NOTES.md allows both. Should the message say that the change was made?

### What I tried, and found nothing else in

- About 500 random recordings against a separate model with exact fractions, with ten outlines and ten searches each. They had rates from 1/86400 Hz to 1 GHz, Unix times, pauses, samples of every width, ties, `--join` and `--worst`. Each replaced an old recording, and had the same files as four batches did.
- 1,430 kills and disk errors, one at each file call of an import, an append and a replacement. They began from no recording, or one that was whole, hard-linked, pending or damaged in four ways. Each left the old recording or the new, and was then replaced.
- 600 flipped bits and cut files. `verify` found each, and no outline or list of events was wrong.
- Odd numbers, spaces, names, comments and line endings, the latest time, and wrong command lines.
- Standard input that's closed, partly read or interrupted; one core; a folder behind a link; one recording inside another; and an outline piped back in.
- Four writers at once, and 3,000 runs of `verify` beside replacements.
- 500,000 channels, 3 million pauses, and 20 million samples on one line. No command took 2 s.

I didn't try real power cuts, a full disk, or file permissions.
