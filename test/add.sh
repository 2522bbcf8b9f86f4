#!/bin/sh
# Adds the library to a new project, as its users do, and runs the README's example there.
set -eu

library=$(cd "$(dirname "$0")/.." && pwd)
work=$(mktemp -d)
trap 'rm -rf "$work"' EXIT

stet new "$work/installer" tool empty
cd "$work/installer"
stet add "$library" wifi/channel_planner
sed 's|^import channel_planner|import wifi/channel_planner|' "$library/examples/replan.stet" > src/main.stet

stet run src/main.stet > out
printf 'hall: channel 1 at 20 MHz\nlab: channel 6 at 20 MHz\n' | diff - out
