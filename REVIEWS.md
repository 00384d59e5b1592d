# Reviews

## 2027-01-08, at 08e6d42

**Tried on the built program, with no fault found:** retries with signals, a pause, a budget and odd values of `--retries`; 14 recorded races with licence failures, stopped 64 times at random by SIGKILL, SIGTERM, SIGINT or SIGHUP, which all gave the same verdict and never overlapped two trials; a journal that's cut short or replaced in use; three tuners on one record; a record behind a link or inside another; the tuner tuning itself; `nohup` and `kill 0`; outputs with pipes, sockets, links, odd names or 50,000 files; 2,000 scenes; the largest value of each number but `--passes`; and quotes and line ends in `trials.csv`. Everything ran as root, so permissions weren't tried.

### Bugs, worst first

**1. Settings that are 2 GiB over the memory ceiling for half of every trial win.** This renderer loads a scene once, and forks workers that share it. It needs 9 GiB free.

    cat > render.py <<'END'
    import os, sys, time
    workers = int(sys.argv[1])
    scene = b"x" * (4 << 30)
    for _ in range(workers):
        if os.fork() == 0:
            tiles = b"y" * (256 << 20)
            time.sleep(80 / workers)
            os._exit(0)
    for _ in range(workers): os.wait()
    print("picture")
    END
    racetune --memory 6G --current w=4 --try w=16 s -- python3 render.py {w} {scene}

- Right: `w=16` is rejected, and `w=4` is printed. With shared pages counted once, 4 workers use 5 GiB and 16 use 8 GiB. SPEC.md rejects trials that exceed the ceiling, and rule 4 says that they can't win. README.md only excuses "a brief spike", which NOTES.md puts at a few tens of milliseconds.
- Seen: `Switch to w=16: 62.3% less time in the final.`, `w=16` and exit code 0, with no warning. In all three passes, /proc/meminfo showed 8,215 MiB of anonymous memory for about 4 s of an 8 s trial. The same happened with 2 GiB shared and 16 workers of 128 MiB that lasted 3 s, under `--memory 3G`. When those lasted 30 s they were rejected, but only after 9 s.

**2. An attempt that exits with 75 at once is called a cutoff, and isn't retried, if it leaves a helper behind and has under a second of its limit left.** A wrapper that starts a display server or a heartbeat, and exits on the first error, does that.

    cat > render <<'END'
    sleep 100 & helper=$!
    if [ "$1" = 0.2 ] && mkdir once; then exit 75; fi
    sleep "$1"; echo "$2"; kill $helper
    END
    racetune --retries 3 --current a=2 --try a=0.2,0.8 s -- sh render {a} {scene}

- Right: `retrying`, and then `a=0.2`. NOTES.md says that an attempt fails if it exits with a code other than 0, and this one did so within milliseconds, of a limit of 0.8 s. The ticket is there so that such a moment doesn't throw out a good candidate. NOTES.md does count a helper's time as the trial's, but a failed attempt's time isn't to count.
- Seen: `a=0.2: cut off at 0.805s`, no word of the failure, and `a=0.8` is recommended. After `rmdir once`, with `--try a=0.8,0.2`, `a=0.2` runs first, is retried and wins. Long scenes will seldom meet this.

**3. A single process's spike can pass the ceiling.** README.md says that it's "caught from the kernel's record of its peak". The spike here is a C program that maps N MiB with `MAP_POPULATE`, and exits at once. Both cases need a spike that's short enough to fall between two samples.

- Input: `--memory 32M --passes 1`, every trial makes 150,000 empty files and one small one in `{out}`, and the faster candidate ends with a spike of 34 MiB. Right: it's rejected, as a spike of 36 MiB is with 1 or 100,000 empty files. Seen: it was recommended.
- Input: `--memory 100M`, and a candidate that ignores SIGCHLD, forks a child that spikes to 102 MiB, and sleeps 0.1 s. Right: it's rejected in its first trial, as it is when the child is waited for. Seen: it won two passes, and was only caught in the third. With `--memory 10M`, a 12 MiB spike and one pass, it was recommended.

**4. After SIGTERM, a large temporary folder is left behind.**

- Input: 30 scenes, whose outputs have 20,000 small files each (`cd {out}; seq 1000000 | split -a 4 -l 50`), no `--record`, and SIGTERM once the baseline is over.
- Right: the folder under $TMPDIR is removed, as NOTES.md says.
- Seen: after 30 s it said `stopped: the grace period after a signal ran out`, and left 88,147 files and folders (347 MB), without saying where.

### For the owner to decide
Each of these was seen, and most are deliberate.

1. **Should a crash that exits with an ordinary code be retried?** A candidate that died of Python's `MemoryError` (exit code 1) was retried, and won. Retrying only 75 would prevent that. This goes with question 2 in NOTES.md.
2. **Should a `--check` line that exits with 75 be retried?** If the check needs the licence too, one hiccup rejects a good candidate, whatever `--retries` is.
3. **Should a changed scene or reference be noticed?** If a scene is edited between two nights, or a reference's bytes change but not its size, every candidate fails the output check, and the race ends with exit code 0 and "Keep the current settings". So it does if a reference loses a file during a run, and then the record repeats that verdict and never says `damaged`.
4. **Should a record be able to get past a bad first reference?** If the very first trial exits with 0 but has a wrong output, such as a watermark, each later run rejects the current settings. Nothing says to start a new record.
5. **Should a run that recorded nothing say that its budget is too small?** With `--budget 2 --retries 2` and a candidate that always fails, every run says "The same command line carries the race on", and none does.
6. **Should README.md name the files that the tuner owns in a record's folder?** It removes `out`, `log` and any `reference-NUMBER` that isn't its own, without a word. A second night's run with `> DIR/out 2> DIR/log` exits with 0, and both files are gone.
7. **Should files in /dev/shm count as memory?** A candidate that wrote 200 MiB there won under `--memory 50M`.
8. **Is it all right that a command which kills its parent leaves processes running?** It's rejected, but its child outlived the tuner, against rule 6.

## 2027-01-08, at 45951e3

This looked where the review above didn't. The code is the same, so its bugs still stand.

**Tried on the built program, with no fault found:** locked folders and unreadable files in an output, as root with its capabilities dropped; outputs with hard links, chains of links, very long paths or names that aren't UTF-8, also across a resume; 20,000 links; 750 pauses at random, some with SIGCONT blocked or ignored, none of which got into a timing; SIGCHLD ignored, closed streams and low `ulimit`s; a journal that can't grow; a closed terminal; that no process outlives SIGQUIT, a second Ctrl-C or a kill of the tuner's group; cutoffs under `timeout` and `setsid`; busy forking and spawning just under the ceiling; `--` and the tuner's own options in the command; spellings of `--memory`; a scene given three times; and 2,000 candidates.

### Bugs, worst first

**1. Settings that use ten times the memory ceiling win, if workers that have since exited filled a shared cache.**

    cat > cache.py <<'END'
    import mmap, os, sys, time
    size = int(sys.argv[1])
    cache = mmap.mmap(-1, size << 20)
    for at in range(0, size, 32):
        if os.fork() == 0:
            cache[at << 20:at + 32 << 20] = b"x" * (32 << 20)
            os._exit(0)
        os.wait()
    time.sleep(10 if size < 100 else 3)
    print("picture")
    END
    racetune --memory 200M --current cache=64 --try cache=2048 s -- python3 cache.py {cache} {scene}

- Right: `cache=2048` is rejected, by SPEC.md and rule 4. The cache is anonymous, resident and mapped by the trial's main process throughout, so it's none of the things that README.md leaves uncounted. It is rejected if that process reads the cache.
- Seen: `Switch to cache=2048`, after three passes, with exit code 0 and no warning. Shmem in /proc/meminfo rose from 12 to 2,060 MiB, and stayed there for 3 s. The machine has no swap.

**2. Settings that are over the ceiling win if a program outside the trial has the scene mapped too,** as a viewer may, or a tool that keeps scenes in the page cache for fair timings.

    head -c 1G /dev/urandom > scene
    cat > render.py <<'END'
    import mmap, os, sys, time
    workers = int(sys.argv[1])
    scene = mmap.mmap(os.open(sys.argv[2], 0), 0, mmap.MAP_SHARED | mmap.MAP_POPULATE, mmap.PROT_READ)
    for _ in range(workers):
        if os.fork() == 0:
            tiles = b"y" * (100 << 20)
            time.sleep(80 / workers)
            os._exit(0)
    for _ in range(workers): os.wait()
    print("picture")
    END
    python3 -c 'import mmap, os, time
    scene = mmap.mmap(os.open("scene", 0), 0, prot=mmap.PROT_READ); scene[::4096]; time.sleep(90)' &
    racetune --passes 1 --memory 1500M --current w=4 --try w=8 scene -- python3 render.py {w} {scene}

- Right: `w=8` is rejected. With shared pages counted once, as README.md says, it holds the 1 GiB scene and 800 MiB of tiles for 10 s. Without the other program, the tuner says `over the memory ceiling, at 1842.0 MiB`.
- Seen: `Switch to w=8`, with exit code 0 and no warning.

**3. After `kill -9` by the program's path, the next run can reject a good candidate for good.**

    cat > render <<'END'
    (if [ "$1" = fast ]; then touch started; sleep 10; else sleep 16; fi; echo "$2" >> "$3/frames")
    exit $?
    END
    race() { racetune --record r --passes 1 --current a=slow --try a=fast s -- sh render {a} {scene} {out}; }
    race & until [ -e started ]; do sleep 0.1; done
    kill -9 $(pidof "$(command -v racetune)"); wait
    race

- Right: `a=fast`, as when only the tuner's own id is killed, or else a refusal while the old trial runs. README.md says that a race goes on "even after `kill -9`", and rule 9 that this never counts against any settings. README.md does say that processes may outlive a killed tracker (question 8 above), but here the user only meant to kill the tuner, and the verdict changes.
- Seen: the second run waited 5 s, and went on without a word while the old trial was still running. Both wrote to `{out}`. It said `a=fast: rejected on s: failed the output check: frames differs`, printed `a=slow` and exited with 0. A third run repeated that from the record.

**4. Settings that use a third of the ceiling are rejected, if each thread maps the scene for itself.** This uses the 1 GiB scene of bug 2.

    cat > threads.py <<'END'
    import mmap, os, sys, threading, time
    threads = int(sys.argv[1])
    def work():
        scene = mmap.mmap(os.open(sys.argv[2], 0), 0, prot=mmap.PROT_READ)
        scene[::4096]
        time.sleep(8 / threads)
    for _ in range(threads): threading.Thread(target=work).start()
    print("picture")
    END
    racetune --memory 3G --current t=2 --try t=8 scene -- python3 threads.py {t} {scene}

- Right: `t=8` wins, as it does with processes in place of the threads. README.md says that shared pages are counted once, which gives 1,040 MiB. NOTES.md has one process's peak count at once, but doesn't say that a page may be in it eight times.
- Seen: `t=8: rejected on scene: over the memory ceiling, at 3254.6 MiB`, and `t=2` was printed.

**5. Run from a terminal, the race hangs without a word if the command sets or reads that terminal.**

    cat > render <<'END'
    stty -echo < /dev/tty
    sleep "$1"; echo "$2"
    stty echo < /dev/tty
    exit 0
    END
    racetune --current a=0.3 --try a=0.1 s -- sh render {a} {scene}

- Right: `a=0.1` after 2 s, as when the tuner has no terminal, or else a failure that says why. By itself, the script takes 0.3 s in a terminal.
- Seen: only `Current settings: a=0.3`, until the terminal was closed a minute later. The trial's processes were stopped, in state T, and the current settings have no time limit. `bash -ic` and `read < /dev/tty` hung too.

### For the owner to decide
Each of these was seen.

1. **Should a candidate that was dropped get the place of one that's later rejected?** Of four candidates, the fastest two advanced, and both failed the check on the third scene. The race kept the current settings, though a dropped one was right on every scene in half their time.
2. **Should all that's written to `/dev/stdout` be checked?** Each `> /dev/stdout` empties the saved output, as it would under a shell's `> file`. So with two frames written that way, a candidate whose first frame was wrong won.
3. **Should `${threads}` be left for the shell?** In `env threads={threads} sh -c '… -t ${threads}'`, it becomes `$2` or `$16`. The command got nothing for 2 and `6` for 16, with no warning.
4. **Should there be a way to try a value that has a comma?** `--current tile=32,32 --try tile=64,64` races `tile=64` against `tile=32,32`.
5. **Should a pause of the renderer alone count against it?** The best candidate was cut off when its process got SIGSTOP, and SIGCONT a second later. Rule 7 only covers the tuner.
6. **Should hard links within one output be kept?** A 10 MiB frame with 100 more names became a reference of 1,011 MiB. README.md asks for room for one output for each scene, and one more.
7. **Should a finished record that's read-only still print its settings?** It says `access is denied` and "Keep the current settings: the race didn't finish", with exit code 1, though the race ended in a switch.
