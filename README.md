# racetune

Finds good thread counts and work sizes for a Linux command, without timing every combination on every scene.

Build it with `stet release -o out/racetune`. This example tunes `sort`, with four files as its scenes:

    for n in 1 2 3 4; do shuf -i 1-${n}00000 > scene$n.txt; done
    out/racetune --memory 64M \
      --current threads=1 --try threads=2,4,8 \
      --current cache=1M --try cache=8M,32M,256M \
      scene?.txt -- sort --parallel={threads} -S {cache} {scene}

The race is reported on standard error, and the settings to use are printed on standard output, one `NAME=VALUE` to a line. It exits with 0 whether or not they've changed, 1 if the race couldn't be finished, 2 for a mistake on the command line, 3 if its `--budget` ran out, and 101 if the settings couldn't be written.

## The race
1. **Baseline.** The current settings run on every scene, which gives the reference outputs.
2. **Rounds.** 16 combinations are sampled (`--candidates`, `--seed`), and run one at a time on the first two scenes (`--first-scenes`). The half with the lowest total wall time advances to twice as many scenes, until one is left. The last two meet on all the scenes.
3. **Cutoffs.** A candidate is stopped, even in the middle of a scene, once its total reaches that of the last qualifying place, or three times that of the current settings (`--slowdown`).
4. **Final.** The winner and the current settings are timed afresh on all the scenes, three times (`--passes`). The winner is only recommended if it saves more than 2% (`--margin`) every time.

Run it on a machine that's otherwise idle, with scenes that take long enough to stand out from the noise of starting a process.

**Suspending it** (Ctrl-Z, or SIGSTOP) doesn't pause the trial, which runs on unwatched and counts for nothing. When the tuner goes on, it ends that trial, reports it as `suspended`, and starts it again with an empty output folder and the same time limit. Earlier trials stand. A pause is known by the SIGCONT that ends it, so any SIGCONT does this. Send SIGSTOP to the tuner alone: sent to its process group just as it starts a command, that can leave the new process stopped, and the race waits until that one gets SIGCONT too.

**Stopping it** (Ctrl-C, SIGTERM or SIGHUP) gives it 30 seconds to remove its temporary folder. With hundreds of thousands of output files, part of that can be left under $TMPDIR.

**The terminal** isn't the command's to use. If a command or a `--check` line reads it or changes its modes, that attempt or check fails in about a second, as `stuck at the terminal`. So does one that keeps /dev/tty open for three seconds only to read it. One that keeps it open to read and write, and isn't stopped by Linux, may just be writing, so the tuner warns of it and goes on waiting. Seeing what's open needs Linux 5.14. To race such a command with no terminal, start the tuner with `setsid --wait`, though Ctrl-C won't reach it then.

## Retrying a trial
With `--retries N` (0 to 10, and 0 by default), a trial that fails is tried up to N more times, with an empty output folder and the same time limit. That goes for every stage, and for the current settings too. The tuner reports `retrying`, and waits 1 second before the first retry and twice as long before each later one. So ten retries can add 17 minutes to a trial, though a signal or the budget ends a wait at once.

The trial has the outcome and the time of its last attempt, and is one trial in a record and in `trials.csv`. Starting again after a suspension uses up no retry.

**A cutoff, a wrong output, going over the memory ceiling and a crash aren't retried.** A crash is death by a signal, an exit code from 129 to 159, which is how a shell script reports one, or a code from 225 to 254, as from a wrapper that exits with minus the signal's number. Any other code, including 255, is a plain failure. **An exit code can mislead either way:** an ordinary error with one of those codes isn't retried, and a crash that's passed on as another code, such as 1, is retried, so those settings can still win.

**If a command leaves a process running,** an error within its time limit is still a failure or a crash, by its code. If it exited with 0, it's cut off if that process is there at the time limit. Otherwise it's rejected for a wrong output, and retried for a right one.

## Carrying a race on
With `--record DIR`, each trial is saved in that folder before the next starts, and the reference outputs are kept there too. A missing or empty folder starts a new race. It needs room for one output for each scene and one more, since a trial that fails on a full disk is rejected like any other.

The same command line then goes on where the race stopped, even after `kill -9` or a power cut, and its report begins with `resuming`. A finished race just prints its settings again.
- Recorded trials stand, and aren't run again. One that was under way, being checked or waiting for a retry counts for nothing and is run again, with all its retries. So is one in which the current settings were rejected.
- An undecided pass of the final begins again, so that both its timings come from one run.
- A `kill -9` of every process that runs the tuner's program leaves its trial running. The next run waits up to 5 seconds for that to end, and is then refused. It knows a trial's processes by the standard error that they were given, which is the file `log` in the folder. **So it can't see a leftover** that has closed or redirected that, as with `> FILE 2>&1`, work that was handed to a daemon, or a trial of another record or of none. It sees none at all if `log` has been removed, is another user's or isn't on a local disk.
- **Changes to the scenes' contents, the renderer or the machine aren't noticed.** After one, start a new record.
- If an output contains its own `{out}` path, don't move the folder.

`--budget SECONDS` ends a run after that much wall time, checks and suspensions included, with exit code 3. A trial or a check that's running then is stopped as a cut-off trial is. It needs `--record`. **A budget has to fit a whole pass** of the final, which is both sides on all the scenes, with their checks. It also has to fit all the attempts and waits of a trial that keeps failing. Otherwise the race never gets past it.

These refusals run nothing, and leave the folder as it was:

| It says | Exit code | When |
|-|-|-|
| `not a record` | 2 | DIR holds no record, and isn't an empty folder. |
| `different race` | 2 | A scene, the command, a setting, their order or an option's value has changed. Only `--record` and `--budget` may. |
| `in use` | 1 | Another tuner is running on the folder, or a trial or a check from an earlier run still is. |
| `damaged` | 1 | `racetune.journal` can't be understood, or an unfinished race has lost a reference. |

**For a spreadsheet,** each run that isn't refused or killed outright writes the recorded trials to `trials.csv` in the folder, without those of a pass that was begun again. The tuner never reads it.

    stage,scene,threads,cache,outcome,seconds,reason
    baseline,scene1.txt,1,1M,finished,0.061,
    round 1,scene2.txt,2,1M,cut off,,

## The command
It's run without a shell. In its words, `{NAME}` is a setting, `{scene}` is the scene, and `{out}` is an empty folder for the output, as in `-o {out}/frame.exr`. With no `{out}`, its standard output is saved in that folder, as `stdout`. With `{out}`, standard output isn't checked. To tune a variable, begin with `env OMP_NUM_THREADS={threads}`.

**The output check.** The folder has to match the reference, byte for byte. If outputs may differ harmlessly, give a shell line that exits with 0 for a good one. Its time is no part of the trial's, and it gets the two folders and `$SCENE`:

    --check 'cmp "$REFERENCE/stdout" "$OUT/stdout"'

Each run of that line has 600 seconds (`--check-limit`). Then it's stopped, with all that it started, and the output fails as `timed out`. If the tuner is suspended during a check, the line is stopped and run again with the whole limit, so it should be safe to repeat.

With either check, a symbolic link in the output has to stay inside the folder.

**The memory ceiling** (`--memory`) is on the resident memory of all of a trial's processes together, with shared pages counted once. Memory that's only reserved, swap, GPU memory, files in memory that aren't mapped, and work that's handed to a daemon aren't counted. It has these limits:
- **An excess can go unseen for a while,** so a brief one can be missed, and a trial can overshoot before it's killed. For a small trial that's tens of milliseconds. **For 16 workers that share a 4 GiB scene it's about 2 seconds, or up to about 4 if workers keep starting and every core is busy.** That's two or three counts of their memory, whose time grows with the workers and the scene. Quicker figures are sampled every 20 to 500 ms, and say when to count. If they miss the growth, as when workers write to the scene just as another program frees as much, add up to 5 seconds. Workers that last no longer than a count can be missed by every one.
- **Shared memory,** such as a cache whose workers have exited, is in no process's figures. So whatever the whole machine's `Shmem` has gained, since it was lowest in the trial, is taken to be the trial's, up to the size of the trial's shared mappings that have no disk behind them. If another program or a file in /dev/shm or another tmpfs grows meanwhile, that can count against a cache that's only reserved. If one shrinks, it can hide as much of a full one. Shared memory from before the trial only counts where a living process has touched it, and can then hide as much too. Before Linux 5.3, a cache that's in use can count twice.
- **A single process's spike** is also caught from the kernel's record of its peak. That misses one between two samples if nothing waits for the process, or if it's smaller than the tuner's own peak.
- **A file that's mapped twice** is miscounted. If a program outside the trial has the scene mapped too, the trial is only charged its share, so settings that are over the ceiling can win. If one process maps it several times, each counts in its peak, so settings that are under can be rejected.

## What's proved
These rules start from the options as the tuner holds them. That `--memory`, `--check` and the rest get there as you gave them is only tested.

**One trial.** These are about one run of the tuner, and hold for each attempt at a trial. They take as given what the clock, the kernel, the process that tracks the trial, the memory sampling, the watch on the terminal and the output comparison report.
- A trial only counts as finished if its command exited with 0 in time, before it was sent any signal, left no process running, was never seen over the memory ceiling, and passed the output check. One that started is only cut off or rejected for breaking one of those rules, or for being stuck at the terminal. One that's seen to be stuck isn't waited for.
- A command that's seen to have exited with an error is never cut off. Unless it was seen over the ceiling or stuck, it has failed or crashed, by its code.
- Its time runs from before it's started until after it was seen to end.
- Under a ceiling, its memory is sampled while it runs, with no wait set for over half a second, and its peak is asked for when it exits. **That doesn't prove that it stayed under the ceiling.** What a sample sees, and how long it takes, are only tested.
- If the tuner hears of a pause while it's timing a trial, that attempt has no outcome and makes no reference. Only the same settings, scene and limit can be run in its place. A pause during the check doesn't discard the trial.
- When it reports, its tracker has ended or been told to kill its processes. If the tracker itself is killed, as by `kill -9 $PPID`, the trial is rejected but its processes may run on.
- With `--check`, its output only passes if the line's last run exited with 0 within the check's limit. Each run gets the whole limit, and one in which the tuner heard of a pause decides nothing.
- Its output is checked against the reference for its own scene, if there is one yet. A scene's first finished trial makes that reference, which the run never replaces.

**Retries.** These are also about one run, and take the same things as given.
- The race gets the outcome of a trial's last attempt, so no failed attempt's time or wait is in a timing. Every attempt has the same settings, scene and time limit.
- Apart from a pause, only a failure starts a trial again. A trial never counts as finished if one of its attempts was cut off, crashed, was seen over the ceiling or failed the output check, unless a pause discarded that attempt. One that exits with 0 and leaves a process is only retried if its output passed the check.
- A trial is retried at most `--retries` times, and is only rejected for a failure once they're used up. A pause uses up none.
- Each retry follows one wait, which is set to 1 second, then 2, then 4, and so on. Nothing is started after a wait that says it was cut short. The waiting itself is only tested.

**The race.** These hold whatever outcomes the trials report.
- A trial isn't started until the one before it has reported.
- The current settings finish each scene before anyone else tries it, so the references are theirs.
- The first round has every candidate, and each later one has just those who advanced. The last one left goes to the final.
- Each round's scenes and time limit, and the final's, are as described under "The race". Everyone in a round is tried once, on the same scenes, and both sides of the final run the same scenes too.
- A timing is the sum of one finished trial on each of those scenes. A trial that was cut off or rejected is never part of one.
- A round has places for half its entrants, rounded up, and nobody takes two. Whoever is dropped for their time had reached the round's time limit, or every place went to a candidate that was at least as fast.
- Other settings are only recommended if they advanced from every round, finished every one of their trials, and beat the current settings by more than the margin in every pass of the final, on that pass's own two timings. The final only turns down a challenger that was seen to lose a pass.
- The settings that are printed are the ones that the race recommended. None are printed if it didn't finish.

**The record.** These take as given the entries that are read from the journal's file, and what the runtime says about signals and the budget.
- A record is only opened if its first entry has the scenes, command, settings and option values that were given. Two command lines that agree on those plan the same race.
- Recorded trials are used in order, and aren't run again. If the race asks for another stage, settings, scene or time limit than the next one has, the record is refused.
- The only recorded trials that are set aside are finished ones from the latest pass of the final. That this pass was undecided is only tested.
- A run starts no trial until it has looked for one from an earlier run, and its last look saw none. What it can see is only tested.
- A new trial gets its own time limit, whatever the budget. It's only saved with the outcome that it had, and only if no signal or budget had stopped the run by the end of its check.
- The race only gets a new outcome once its entry has been written and synced. The exception is a rejection of the current settings, which is never saved. That the file reads back as it was written is only tested.

## What's checked at run time
The tuner stops if one of these is broken.
- Only the current settings may run a scene that has no reference yet.
- A reference is never moved onto another.
- A finished trial's time isn't negative, or over its limit.

## What's only tested
- Finding a trial's processes in /proc, and adding up their memory. A child that's still in its parent's memory, after vfork, is told by its figures, which a forked one could match while its parent waits for the disk.
- How soon an excess is seen, and the rule for shared memory. slow/workers.sh tries the size that's given above.
- Seeing that a command is stuck at the terminal, or has exited with an error while what it left runs on.
- That a trial or a check is stopped on time, and that its processes really are gone then.
- That the tuner hears of every pause, and that the race then has the same timings and verdict.
- Filling in the command, keeping and comparing the output files, finding links that leave the folder, and what a `--check` line is given.
- That the cutoff tightens as soon as a round's places are filled, and who gets a tie.
- That a race which is stopped and carried on has the same timings and verdict as an unbroken one. Power cuts are only simulated.
- Telling a half-written entry from damage, finding each scene's reference in a later run and noticing that one is gone, the lock, and that a refusal changes nothing. A reference's names and sizes are recorded, but not its bytes.
- That the wait for a retry lasts as long as was asked, and that a signal or the budget ends it at once.
- That a record from before `--retries` carries on, as a race with 0.
- That a run ends when its budget is spent, and what's in `trials.csv`.
- That a race comes to an end, with a verdict, when nothing goes wrong.
- The command line, which candidates are sampled, and the report on standard error.
