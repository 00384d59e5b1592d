# racetune

racetune finds fast settings for a Linux command, such as a renderer's thread count, tile size and cache size, without timing every combination.

You give it the command, the settings that you use now, other values to try, and a few *scenes*. A scene is a test input, such as a file to render or to sort, and the tuner just passes its name to the command. Each combination of values is a *candidate*, and one run of a candidate on one scene is a *trial*. The tuner runs one trial at a time, drops the candidates that are slow, wrong or too large, and only recommends a change if the best one beats your current settings.

## A first race
These commands build the tuner, and then tune the threads and the cache of `sort`, with four files as its scenes. The build takes about a minute, and the race about 15 seconds.

    stet release -o out/racetune
    mkdir -p tmp
    for n in 1 2 3 4; do shuf -i 1-${n}00000 > tmp/scene$n.txt; done
    out/racetune --memory 64M \
      --current threads=1 --try threads=2,4,8 \
      --current cache=1M --try cache=8M,32M,256M \
      tmp/scene?.txt -- sort --parallel={threads} -S {cache} {scene}

The race is reported on standard error, and ends with a verdict such as `Switch to threads=8 cache=256M: 42.3% less time in the final.` The settings to use, which depend on your machine, are printed on standard output:

    threads=8
    cache=256M

Run your own race on a machine that's otherwise idle, with scenes that take long enough to stand out from the noise of starting a process. `--help` lists every option.

| Exit code | Meaning |
|-|-|
| 0 | The settings were printed, whether or not they've changed. |
| 1 | The race couldn't be finished. |
| 2 | There's a mistake on the command line. |
| 3 | The `--budget` ran out. |
| 101 | The settings couldn't be written. |

## Writing the command
The command follows `--`, and is run without a shell. The tuner fills in three kinds of placeholder in its words:
- `{NAME}` is the value of a setting.
- `{scene}` is the scene.
- `{out}` is an empty folder for the output, as in `-o {out}/frame.exr`. If the command has no `{out}`, its standard output is saved in that folder, as `stdout`. If it has one, its standard output isn't checked.

To tune an environment variable, begin with `env OMP_NUM_THREADS={threads}`.

**`${threads}` is filled in as a setting too,** so in a line for `sh -c` it becomes something like `$2`. Write `$threads` for the shell's variable. **A tried value can't have a comma,** since `--try` splits its values there.

## The output check
Settings can't win if their output is wrong. The current settings' first output for each scene is kept as that scene's *reference*, and every later output folder has to match it, byte for byte.

If outputs may differ harmlessly, give a shell line that exits with 0 for a good one. It gets the two folders and `$SCENE`, and its time is no part of the trial's:

    --check 'cmp "$REFERENCE/stdout" "$OUT/stdout"'

Each run of that line has 600 seconds (`--check-limit`). Then it's stopped, with all that it started, and the output fails as `timed out`. With either check, a symbolic link in the output has to stay inside the folder.

## How the winner is chosen
1. **Baseline.** The current settings run on every scene, which gives the references.
2. **Rounds.** The tuner samples 16 candidates (`--candidates`, `--seed`), and runs them on the first two scenes (`--first-scenes`). The half with the lowest total wall time advances to twice as many scenes, until one is left. The last two meet on all the scenes.
3. **Cutoffs.** A candidate is stopped, even in the middle of a scene, once its total reaches that of the last qualifying place, or three times that of the current settings (`--slowdown`).
4. **Final.** The winner and the current settings are timed afresh on all the scenes, in three passes (`--passes`). The winner is only recommended if it saves more than 2% (`--margin`) in every pass.

## The memory ceiling
With `--memory SIZE`, a trial is rejected if all its processes together have more resident memory than that, with shared pages counted once. Memory that's only reserved, swap, GPU memory, files in memory that aren't mapped, and work that's handed to a daemon aren't counted. Before you rely on the ceiling, read "Limits and known bugs" below.

## Retrying a trial
A command may fail by chance, as when it gets no licence. With `--retries N` (0 to 10, and 0 by default), a trial that fails gets up to N more *attempts*, each with an empty output folder and the same time limit. That goes for every stage, and for the current settings too. The tuner reports `retrying`, and waits 1 second before the first retry and twice as long before each later one. So ten retries can add 17 minutes to a trial, though a signal or the budget ends a wait at once.

The trial has the outcome and the time of its last attempt, and is one trial in a record and in `trials.csv`. Starting again after a suspension uses up no retry.

**A cutoff, a wrong output, going over the memory ceiling and a crash aren't retried.** A crash is death by a signal, an exit code from 129 to 159, which is how a shell script reports one, or a code from 225 to 254, as from a wrapper that exits with minus the signal's number. Any other code, including 255, is a plain failure. **An exit code can mislead either way:** an ordinary error with one of those codes isn't retried, and a crash that's passed on as another code, such as 1, is retried, so those settings can still win.

**If a command leaves a process running,** an error within its time limit is still a failure or a crash, by its code. If it exited with 0, it's cut off if that process is there at the time limit. Otherwise it's rejected for a wrong output, and retried for a right one.

## Carrying a race on
With `--record DIR`, each trial is saved in that folder before the next starts, and the references are kept there too. A missing or empty folder starts a new race. It needs room for one output for each scene and one more, since a trial that fails on a full disk is rejected like any other. **The tuner removes files named `out` and `log` from that folder,** so don't keep your own there.

The same command line then goes on where the race stopped, even after `kill -9` or a power cut, and its report begins with `resuming`. A finished race just prints its settings again.
- Recorded trials stand, and aren't run again. One that was under way, being checked or waiting for a retry counts for nothing and is run again, with all its retries. So is one in which the current settings were rejected.
- An undecided pass of the final begins again, so that both its timings come from one run.
- A `kill -9` of every process that runs the tuner's program leaves its trial running. The next run waits up to 5 seconds for that to end, and is then refused.
- **Changes to the scenes' contents, the renderer or the machine aren't noticed.** After one, start a new record.
- If an output contains its own `{out}` path, don't move the folder.

`--budget SECONDS` ends a run after that much wall time, checks and suspensions included, with exit code 3. A trial or a check that's running then is stopped as a cut-off trial is. It needs `--record`. **A budget has to fit a whole pass** of the final, which is both sides on all the scenes, with their checks. It also has to fit all the attempts and waits of a trial that keeps failing. Otherwise the race never gets past it.

These refusals run nothing, and leave the folder as it was:

| It says | Exit code | When |
|-|-|-|
| `not a record` | 2 | DIR holds no record, and isn't an empty folder. |
| `different race` | 2 | A scene, the command, a setting, their order or an option's value has changed. Only `--record` and `--budget` may. |
| `in use` | 1 | Another tuner is running on the folder, or a trial or a check from an earlier run still is. |
| `damaged` | 1 | `racetune.journal` can't be understood, or an unfinished race has lost a reference. |

**For a spreadsheet,** each run that isn't refused or killed outright writes the recorded trials to `trials.csv` in the folder, without those of a pass that was begun again. The tuner never reads it.

    stage,scene,threads,cache,outcome,seconds,reason
    baseline,scene1.txt,1,1M,finished,0.061,
    round 1,scene2.txt,2,1M,cut off,,

## Suspending and stopping the tuner
Ctrl-Z or SIGSTOP doesn't pause the trial, which runs on unwatched and counts for nothing. When the tuner goes on, it ends that trial, reports it as `suspended`, and starts it again with an empty output folder and the same time limit. Earlier trials stand. If a `--check` line was running, it's stopped and run again with its whole limit, so it should be safe to repeat.

A pause is known by the SIGCONT that ends it, so any SIGCONT does this. Send SIGSTOP to the tuner alone. If it's sent to the process group just as a command is starting, it can leave the new process stopped, and the race waits until that one gets SIGCONT too.

Ctrl-C, SIGTERM or SIGHUP stops the race, and gives the tuner 30 seconds to remove its temporary folder.

## Commands that use the terminal
The terminal isn't the command's to use. If a command or a `--check` line reads it or changes its modes, that attempt or check fails in about a second, as `stuck at the terminal`. So does one that keeps /dev/tty open for three seconds only to read it. One that keeps it open to read and write, and isn't stopped by Linux, may just be writing, so the tuner warns of it and goes on waiting. Seeing what's open needs Linux 5.14. To race such a command with no terminal, start the tuner with `setsid --wait`, though Ctrl-C won't reach it then.

## Limits and known bugs
Four bugs remain.
- **If another program has the scene mapped too,** the trial is only charged its share of it, so settings that are over the memory ceiling can win.
- **If each thread maps the scene for itself,** or a process maps any file several times, each mapping counts in its peak, so settings that are under the ceiling can be rejected.
- **A spike can be missed if nothing waits for the process.** A single process's spike between two samples is usually caught from the kernel's record of its peak. That also misses one that's smaller than the tuner's own peak.
- **A large temporary folder can be left behind after SIGTERM,** Ctrl-C or SIGHUP. With hundreds of thousands of output files, 30 seconds may not be enough to remove it all from $TMPDIR.

**Memory that's over the ceiling can go unseen for a while,** so a brief excess can be missed, and a trial can overshoot before it's killed. For a small trial that's tens of milliseconds. **For 16 workers that share a 4 GiB scene it's about 2 seconds, or up to about 4 if workers keep starting and every core is busy.** That's two or three counts of their memory, whose time grows with the workers and the scene. Quicker figures are sampled every 20 to 500 ms, and say when to count. If they miss the growth, as when workers write to the scene just as another program frees as much, add up to 5 seconds. Workers that last no longer than a count can be missed by every one.

**Shared memory is estimated,** since a cache whose workers have exited is in no process's figures. Whatever the whole machine's `Shmem` has gained, since it was lowest in the trial, is taken to be the trial's, up to the size of the trial's shared mappings that have no disk behind them. If another program or a file in /dev/shm or another tmpfs grows meanwhile, that can count against a cache that's only reserved. If one shrinks, it can hide as much of a full one. Shared memory from before the trial only counts where a living process has touched it, and can then hide as much too. Before Linux 5.3, a cache that's in use can count twice.

**A trial's processes can get away.** The tuner starts each command under a process that tracks it. If that one is killed, as by `kill -9 $PPID`, the trial is rejected but its processes may run on.

**A later run can't see every leftover.** It knows a trial's processes by the standard error that they were given, which is the file `log` in the record's folder. So it misses a process that has closed or redirected that, as with `> FILE 2>&1`, work that was handed to a daemon, and a trial of another record or of none. It sees none at all if `log` has been removed, is another user's or isn't on a local disk.

## What's proved
`stet prove` proves the rules below for every input. The proofs start from the options as the tuner has read them, and take as given what the clock, Linux, the tracking process, the watches on memory and the terminal, the comparison of files and the record's file report.

**A timing comes from a good run.** A trial only counts as finished if its command exited with 0 in time and before it was told to stop, left no process running, was never seen over the memory ceiling, and passed the output check. Its time runs from before it's started until after it's seen to end. Once started, it's only cut off or rejected for breaking one of those rules, or for being stuck at the terminal. A command that's seen to be stuck isn't waited for, and one that's seen to have exited with an error is never called a cutoff.

**Memory is watched.** Under a ceiling, no wait between samples is set for over half a second, and the peak is asked for at the exit. That doesn't prove that the trial stayed under the ceiling.

**Every output that counts is checked.** The current settings finish each scene before any candidate tries it. That makes the scene's reference, which the run never replaces, and later outputs are checked against it. A `--check` line gets its whole limit each time, and only passes an output by exiting with 0 within it.

**Trials take turns.** A trial isn't started until the one before it is over, and that one's tracker has ended or been told to kill its processes. A run on a record starts no trial until it has looked for one from an earlier run, and seen none.

**Only a trial's last attempt counts.** If the tuner hears of a pause while it's timing an attempt, or running a `--check` line, that attempt or check decides nothing. Apart from that, only a failure starts a trial again, with the same settings, scene and time limit. So within one run, no retry makes up for a cutoff, a crash, too much memory or a wrong output. A failure stands once `--retries` are used up, and no sooner. The waits are set to 1 second, then 2, and so on, and nothing starts after one that was cut short.

**The rounds are fair.** The scenes and time limits are as described under "How the winner is chosen". Every candidate is in the first round, and just those who advanced are in the next. Everyone in a round is tried once, on the same scenes. A timing is the sum of one finished trial on each, so a trial that was cut off or rejected is never part of one. There are places for half the entrants, rounded up, and whoever is dropped for their time had reached the round's limit, or lost every place to candidates that were at least as fast.

**Your settings stay unless they're beaten.** Other settings are only recommended if they advanced from every round, finished every one of their trials, and beat yours by more than the margin in every pass of the final, on the same scenes. The final only turns down a challenger that was seen to lose a pass. The settings that are printed are the recommended ones, and none are printed if the race didn't finish.

**A record only serves its own race.** It's only opened for the scenes, command, settings and option values that it began with. Its trials are used in order and aren't run again, and it's refused if the next isn't the one that's due. The only ones that are set aside are finished trials from the latest pass of the final.

**A record holds what happened.** The budget never shortens a trial's time limit. A trial is only saved with the outcome that it had, and only if no signal or budget had stopped the run by the end of its check. The race doesn't go on until that's written and synced. A rejection of the current settings is never saved.

## What's checked as it runs
The tuner stops if a candidate is about to run a scene that has no reference, if one reference would be moved onto another, or if a finished trial's time is negative or over its limit.

## What's only tested
Everything else is only tested, by `stet test --scripts`. It runs the tests in src/ on a simulated machine, and the scripts in test/ with real processes.
- **The command line.** Tests check that the options reach the race as you gave them, which candidates are sampled, how the command is filled in, and what a `--check` line is given.
- **The race.** Tests check that it ends with a verdict, that the cutoff tightens as soon as a round's places are filled, who gets a tie, and what the report says.
- **Processes.** Tests check that a trial or a check is stopped on time, and that its processes really are gone then. They also cover seeing that a command is stuck at the terminal, has exited with an error while its helpers run on, or is left from an earlier run.
- **Memory.** Tests cover finding a trial's processes, adding up their memory, the rule for shared memory, and how soon an excess is seen. slow/workers.sh, which is run by hand, tries the 4 GiB scene. A child that's still in its parent's memory, after vfork, is told by its figures, which a forked one could match while its parent waits for the disk.
- **Outputs.** Tests cover keeping and comparing the files, and finding links that leave the folder.
- **Pauses and waits.** Tests check that the tuner hears of every pause, and then reaches the same timings and verdict. They also check that the wait for a retry lasts as long as it should, and that a signal or the budget ends that wait and the run.
- **Records.** Tests check that a race which is stopped and carried on has the same timings and verdict as an unbroken one, though power cuts are only simulated. They cover reading a record back, even one from before `--retries`, telling which pass was undecided, telling a half-written entry from damage, the lock, `trials.csv`, and that a refusal changes nothing. They also cover finding each scene's reference again, and noticing that one is gone. A reference's names and sizes are recorded, but not its bytes.
