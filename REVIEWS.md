# Reviews

## 2027-01-08, at 08e6d42

**Tried on the built program, with no fault found:** retries with signals, a pause, a budget and odd values of `--retries`; 14 recorded races with licence failures, stopped 64 times at random by SIGKILL, SIGTERM, SIGINT or SIGHUP, which all gave the same verdict and never overlapped two trials; a journal that's cut short or replaced in use; three tuners on one record; a record behind a link or inside another; the tuner tuning itself; `nohup` and `kill 0`; outputs with pipes, sockets, links, odd names or 50,000 files; 2,000 scenes; the largest value of each number but `--passes`; and quotes and line ends in `trials.csv`. Everything ran as root, so permissions weren't tried.

### Bugs, worst first

**1. Settings that are 2 GiB over the memory ceiling for half of every trial win.** This renderer loads a scene once, and forks workers that share it. It needs 9 GiB free.

    cat > render.py <<'END'
    import os, sys, time
    workers = int(sys.argv[1])
    scene = b"x" * (4 << 30)
    for _ in range(workers):
        if os.fork() == 0:
            tiles = b"y" * (256 << 20)
            time.sleep(80 / workers)
            os._exit(0)
    for _ in range(workers): os.wait()
    print("picture")
    END
    racetune --memory 6G --current w=4 --try w=16 s -- python3 render.py {w} {scene}

- Right: `w=16` is rejected, and `w=4` is printed. With shared pages counted once, 4 workers use 5 GiB and 16 use 8 GiB. SPEC.md rejects trials that exceed the ceiling, and rule 4 says that they can't win. README.md only excuses "a brief spike", which NOTES.md puts at a few tens of milliseconds.
- Seen: `Switch to w=16: 62.3% less time in the final.`, `w=16` and exit code 0, with no warning. In all three passes, /proc/meminfo showed 8,215 MiB of anonymous memory for about 4 s of an 8 s trial. The same happened with 2 GiB shared and 16 workers of 128 MiB that lasted 3 s, under `--memory 3G`. When those lasted 30 s they were rejected, but only after 9 s.

**2. An attempt that exits with 75 at once is called a cutoff, and isn't retried, if it leaves a helper behind and has under a second of its limit left.** A wrapper that starts a display server or a heartbeat, and exits on the first error, does that.

    cat > render <<'END'
    sleep 100 & helper=$!
    if [ "$1" = 0.2 ] && mkdir once; then exit 75; fi
    sleep "$1"; echo "$2"; kill $helper
    END
    racetune --retries 3 --current a=2 --try a=0.2,0.8 s -- sh render {a} {scene}

- Right: `retrying`, and then `a=0.2`. NOTES.md says that an attempt fails if it exits with a code other than 0, and this one did so within milliseconds, of a limit of 0.8 s. The ticket is there so that such a moment doesn't throw out a good candidate. NOTES.md does count a helper's time as the trial's, but a failed attempt's time isn't to count.
- Seen: `a=0.2: cut off at 0.805s`, no word of the failure, and `a=0.8` is recommended. After `rmdir once`, with `--try a=0.8,0.2`, `a=0.2` runs first, is retried and wins. Long scenes will seldom meet this.

**3. A single process's spike can pass the ceiling.** README.md says that it's "caught from the kernel's record of its peak". The spike here is a C program that maps N MiB with `MAP_POPULATE`, and exits at once. Both cases need a spike that's short enough to fall between two samples.

- Input: `--memory 32M --passes 1`, every trial makes 150,000 empty files and one small one in `{out}`, and the faster candidate ends with a spike of 34 MiB. Right: it's rejected, as a spike of 36 MiB is with 1 or 100,000 empty files. Seen: it was recommended.
- Input: `--memory 100M`, and a candidate that ignores SIGCHLD, forks a child that spikes to 102 MiB, and sleeps 0.1 s. Right: it's rejected in its first trial, as it is when the child is waited for. Seen: it won two passes, and was only caught in the third. With `--memory 10M`, a 12 MiB spike and one pass, it was recommended.

**4. After SIGTERM, a large temporary folder is left behind.**

- Input: 30 scenes, whose outputs have 20,000 small files each (`cd {out}; seq 1000000 | split -a 4 -l 50`), no `--record`, and SIGTERM once the baseline is over.
- Right: the folder under $TMPDIR is removed, as NOTES.md says.
- Seen: after 30 s it said `stopped: the grace period after a signal ran out`, and left 88,147 files and folders (347 MB), without saying where.

### For the owner to decide
Each of these was seen, and most are deliberate.

1. **Should a crash that exits with an ordinary code be retried?** A candidate that died of Python's `MemoryError` (exit code 1) was retried, and won. Retrying only 75 would prevent that. This goes with question 2 in NOTES.md.
2. **Should a `--check` line that exits with 75 be retried?** If the check needs the licence too, one hiccup rejects a good candidate, whatever `--retries` is.
3. **Should a changed scene or reference be noticed?** If a scene is edited between two nights, or a reference's bytes change but not its size, every candidate fails the output check, and the race ends with exit code 0 and "Keep the current settings". So it does if a reference loses a file during a run, and then the record repeats that verdict and never says `damaged`.
4. **Should a record be able to get past a bad first reference?** If the very first trial exits with 0 but has a wrong output, such as a watermark, each later run rejects the current settings. Nothing says to start a new record.
5. **Should a run that recorded nothing say that its budget is too small?** With `--budget 2 --retries 2` and a candidate that always fails, every run says "The same command line carries the race on", and none does.
6. **Should README.md name the files that the tuner owns in a record's folder?** It removes `out`, `log` and any `reference-NUMBER` that isn't its own, without a word. A second night's run with `> DIR/out 2> DIR/log` exits with 0, and both files are gone.
7. **Should files in /dev/shm count as memory?** A candidate that wrote 200 MiB there won under `--memory 50M`.
8. **Is it all right that a command which kills its parent leaves processes running?** It's rejected, but its child outlived the tuner, against rule 6.
