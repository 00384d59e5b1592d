#!/bin/sh
# Races real processes that use memory in different ways, under a ceiling.
set -eu
. "$(dirname "$0")/helpers.sh"

cat > render.py <<'END'
import ctypes, mmap, os, subprocess, sys, threading, time

def fill(mib): return b"x" * (mib << 20)

worker = [sys.executable, "render.py", "worker"]
mode = sys.argv[1]
if mode == "usual":
    time.sleep(0.5)
elif mode == "worker":
    held = fill(60)
    time.sleep(60)
elif mode == "hog":
    held = fill(200)
    time.sleep(60)
elif mode == "spike":
    os.write(1, b"picture\n")
    held = fill(100)
    os._exit(0)
elif mode == "workers":
    for _ in range(2):
        threading.Thread(target=subprocess.run, args=[worker]).start()
elif mode == "orphans":
    for _ in range(2):
        subprocess.run(["setsid", "--fork"] + worker)
    time.sleep(60)
elif mode == "headless":
    # In each of two processes, the main thread exits and leaves the work to another.
    def work():
        time.sleep(0.1)
        held = fill(60)
        time.sleep(60)
    os.fork()
    threading.Thread(target=work).start()
    ctypes.CDLL(None).pthread_exit(None)
elif mode == "sharing":
    # The first child is left as a zombie while the others run.
    held = fill(50)
    for delay in [0, 0.3, 0.3, 0.3]:
        if os.fork() == 0:
            time.sleep(delay)
            os._exit(0)
    time.sleep(0.4)
    for _ in range(4):
        os.wait()
elif mode == "spawning":
    # Until it has opened the pipe and started its program, the child runs in its parent's memory.
    held = fill(60)
    pipe = f"pipe-{os.getpid()}"
    os.mkfifo(pipe)
    subprocess.Popen(["sh", "-c", f"sleep 0.3; : > {pipe}"])
    opening = (os.POSIX_SPAWN_OPEN, 0, pipe, os.O_RDONLY, 0)
    os.posix_spawnp("true", ["true"], os.environ, file_actions=[opening])
elif mode == "reserving":
    held = mmap.mmap(-1, 1 << 30)
    time.sleep(0.1)
print("picture")
END
command='python3 render.py {mode} {scene}'

tune 0 --memory 100M --slowdown 20 --passes 1 --current mode=usual \
  --try mode=hog,spike,workers,orphans,headless,sharing,spawning,reserving cave -- $command
recommends mode=reserving
for mode in hog spike workers orphans headless; do
  reports "mode=$mode: rejected on cave: over the memory ceiling"
done
reports 'mode=sharing: [0-9.]*s$'
reports 'mode=spawning: [0-9.]*s$'

tune 1 --memory 100M --current mode=hog --try mode=usual cave -- $command
reports 'the current settings were rejected on cave: over the memory ceiling'

# Workers fill the first `cache` MiB of a shared 1 GiB mapping, 32 MiB each, and exit. The whole
# machine's shared memory bears on these races, so no script that runs beside this one may use any.
cat > cache.py <<'END'
import mmap, os, sys, time
size = int(sys.argv[1])
cache = mmap.mmap(-1, 1 << 30)
for at in range(0, size, 32):
    if os.fork() == 0:
        cache[at << 20:at + 32 << 20] = b"x" * (32 << 20)
        os._exit(0)
    os.wait()
time.sleep({0: 1.2, 32: 0.2, 512: 2}[size])
print("picture")
END

race_cache() {
  tune 0 --memory 200M --slowdown 100 --passes 1 --current cache=0 --try cache="$1" \
    s -- python3 cache.py {cache} {scene}
}

race_cache 512
recommends cache=0
reports 'cache=512: rejected on s: over the memory ceiling'

race_cache 32
recommends cache=32

# Sixteen workers share a 2 GiB scene, and hold 2 GiB more for three seconds.
cat > workers.py <<'END'
import os, sys, time
workers = int(sys.argv[1])
scene = b"x" * (2 << 30 if workers else 1)
for _ in range(workers):
    if os.fork() == 0:
        tiles = b"y" * (128 << 20)
        time.sleep(3)
        os._exit(0)
for _ in range(workers): os.wait()
time.sleep(0.2)
print("picture")
END

tune 0 --memory 3G --slowdown 100 --passes 1 --current w=0 --try w=16 \
  s -- python3 workers.py {w} {scene}
recommends w=0
reports 'w=16: rejected on s: over the memory ceiling'
