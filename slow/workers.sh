#!/bin/sh
# Races workers that share a 4 GiB scene, and take 256 MiB each. It needs 9 GiB free, and a few
# minutes. Run it in an empty folder, with the built program in $PROGRAM.
set -eu
. "$(dirname "$0")/../test/helpers.sh"

cat > render.py <<'END'
import os, sys, time
workers = int(sys.argv[1])
scene = bytearray(b"x") * (4 << 30)
for _ in range(workers):
    if os.fork() == 0:
        if sys.argv[2] == "tiles":
            tiles = b"y" * (256 << 20)
        else:
            # Writing to the scene copies its pages, and no process's resident size changes.
            time.sleep(2)
            scene[:256 << 20:4096] = b"y" * (256 << 8)
        time.sleep(80 / workers)
        os._exit(0)
for _ in range(workers): os.wait()
print("picture")
END
command='python3 render.py {w} {scene}'

for scene in tiles copies; do
  tune 0 --memory 6G --passes 1 --current w=4 --try w=16 $scene -- $command
  recommends w=4
  reports "w=16: rejected on $scene: over the memory ceiling"
done

tune 0 --memory 9G --passes 1 --current w=4 --try w=16 tiles -- $command
recommends w=16
