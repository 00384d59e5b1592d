# Notes

## Open questions
None.

## Rules that must always hold
1. Candidates in a round are compared on the same scenes.
2. A trial that was cut off never counts as a finished timing.
3. No candidate is cut off while it could still qualify, and it's the better half that advances.
4. Within README.md's limits, settings that crash, write a wrong output or stay over the memory ceiling for seconds can't win. An output only passes a `--check` line that exited with 0 within its limit.
5. The current settings stay recommended unless the final comparison beats them.
6. Only one trial runs at a time: nothing that a trial or a check started outlives it, and no trial starts while one from an earlier run is seen to be running.
7. Time for which the tuner was suspended, a failed attempt's time and the wait for a retry are never part of a timing, so they count neither for nor against any settings.
8. Stopping a race and carrying it on never counts for or against any settings: the same trial results give the same verdict as in an unbroken race.
9. A record is only ever used for the race that made it.
10. The race never waits in silence on a command that's stuck at the terminal.

## Other rules

### The race
- A setting's current value is always among its choices, but the current combination is never a candidate.
- The current settings run the first scene twice at the start, so that output which never repeats is reported before any racing.
- Current settings that are rejected end the race with exit code 1. They have no time limit but the budget.
- Scenes are taken in the order given. Once they're all in use, further rounds use them all again.
- A tie in a round goes to the candidate that ran first. Later rounds run the fastest first, and reuse no earlier timings.
- Places in a round stay empty if too few finish. A lone candidate goes straight to the final.
- The two sides of the final take turns to go first, and it ends at the first pass that the challenger doesn't win.
- The final retimes the challenger in full, up to the `--slowdown` limit, even once it has lost the pass.

### An attempt
- Commands get no standard input.
- An attempt fails if it can't be started, or leaves a process running for over a second after it exits. Its time runs until its last process ends.
- An attempt that exits with an error never has its output checked.
- An error counts as within the time limit if the command had exited by the time that the tuner came to cut it off. What it left then has its second, even past the limit, and is still held to the memory ceiling.
- A trial that's cut off gets SIGTERM, and SIGKILL a second later, and so does what's left of a trial or a check after a pause. One that's over the ceiling is killed at once. A pause that comes while a trial is already being stopped changes nothing.
- `retrying` is reported before the wait, so a run that's stopped in the wait has reported a retry that never began. Time for which the tuner is suspended counts toward the wait.
- From a terminal, a process that's stopped for three seconds is taken to be stuck there if Linux doesn't say which signal stopped it, as for a set-id program or on an older kernel.

### Memory
- Sizes are in powers of 1,024.
- One process's peak counts against the memory ceiling at once. A total for several has to be over it in two counts in a row, and the second is scaled down by as much as the trial grew or shrank while it was counted.
- If a process hides its memory map, as a set-id program does, its pages count in full, and so does all the shared memory that the machine has gained in the trial.
- A `--check` line has no memory ceiling.

### Outputs
- Without `--check`, empty output from the current settings is an error, since any settings would match it.
- A file in a reference output that's a hard link is copied, so a later trial can't change it.
- An absolute symbolic link into the output folder is made relative before the check. One with `..` in it fails the check, as does a link that loops, or that leaves the folder even if it only leads to an input.
- Permissions aren't compared, and the owner is given full rights to each folder in an output. Without `--check`, a file that can't be read fails the check.
- A trial fails the output check if it removes its output folder, or puts a file or a link in its place.
- Without `--record`, outputs are kept in a folder under $TMPDIR, which needs room for one for each scene and one more. It's removed at the end.
- `{out}`, `$OUT` and `$REFERENCE` are absolute paths, even if $TMPDIR is relative, though commands inherit $TMPDIR itself as it is. With `--record`, they have their links resolved, so it doesn't matter how the folder is spelled.

### Records
- A size is compared with the record's by its value, so `1G` is `1024M`. Writing `--try` another way is the same race, so long as each setting has the same values in the same order. The order of the settings is that of `--current`.
- A pass is decided once both sides have finished every scene, or the challenger has been cut off or rejected.
- A shutdown may reach a trial before the tuner, so a rejection is only recorded if no signal stops the run in the next 0.2 s. A finished trial waits a hundredth of its time, up to the same.
- A run that carries on reports the race from its start, recorded trials included. The number after `resuming` includes the trials of an undecided pass.
- A budget or a signal can cut short the wait for an earlier run's trial, and the record is then refused as `in use`. A finished race doesn't wait, and isn't refused.
- The references stay in the record's folder when a run ends. So do the latest trial's log and output, if that log is still held open.
- An unfinished race needs all its recorded references, and a finished one needs none. A reference is gone if any of its files is. Without `--check`, an extra file or one of another size is damage too.
- A last entry that fails its checksum is taken to be half-written. Any other is damage.
- `trials.csv` has LF line ends. Its scenes and values are exactly as given, even if a spreadsheet would take one for a formula, and its reasons are worded as in the report.
- A `trials.csv` that can't be written is only a warning, and doesn't change the exit code.
