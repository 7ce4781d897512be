#!/bin/sh
# Runs the built program, $PROGRAM, with real files, processes and signals, in an empty folder.
set -eu

give_up() { echo "$1"; cat "$top/log"; exit 1; }

# Waits up to 20 seconds for a command to succeed.
eventually() {
  for _ in $(seq 400); do
    if "$@"; then return; fi
    sleep 0.05
  done
  give_up "still not true: $*"
}

# printed TEXT [TIMES]
printed() { test "$(grep -cF -- "$1" "$top/log")" = "${2:-1}"; }
is_gone() { ! kill -0 "$1" 2> /dev/null; }

top=$PWD
: > log
mkdir -p project/src project/views
cd project
echo v1 > src/version

# The server holds a lock that a second copy would trip over, and shares it with a worker that
# leaves its session and is slow to stop.
cat > server.sh <<'END'
exec 9> ../server.lock
flock -n 9 || echo "two copies"
version=$(cat built)
trap 'echo "reloaded $version"' HUP
trap 'echo "goodbye"; exit' TERM
setsid sh -c 'trap "sleep 0.3; exit" TERM; echo $$ > ../worker.pid; sleep 100 & wait' &
until test -s ../worker.pid; do sleep 0.01; done
echo "serving $version"
while :; do sleep 100 & wait $!; done
END

cat > nudge.conf <<'END'
[api]
build = grep -q '^v' src/version && cp src/version built
run = rm -f ../worker.pid; exec sh server.sh
rebuild = src/
restart = .env
reload = views/
grace = 2s
END

"$PROGRAM" > ../log 2>&1 &
runner=$!
trap 'kill $runner 2> /dev/null || true' EXIT
eventually printed 'api       | serving v1'

echo new > views/page.html
eventually printed 'reloaded v1'

# sed saves through a temporary file, which isn't a cause.
sed -i s/v1/v2/ src/version
eventually printed 'serving v2'
printed 'api: build (src/version)' || give_up "the build's cause is wrong"

worker=$(cat ../worker.pid)
echo broken > src/version
eventually printed 'build failed (exit code 1); left running'
echo newer > views/page.html
eventually printed 'build failed (exit code 1); left running' 2
is_gone "$worker" && give_up "a failed build disturbed the program"
echo v3 > src/version
eventually printed 'serving v3'
printed 'api: start (src/version; also covers views/page.html)' || give_up "a change was lost"
printed reloaded 1 || give_up "there was a needless reload"

mv views ../old-views
eventually printed 'reloaded v3'

# A runner that's killed outright still has its programs stopped, and until they're gone no other
# runner can start.
worker=$(cat ../worker.pid)
kill -KILL $runner
wait $runner || true
flock -n . true && ! is_gone "$worker" && give_up "the lock was released too soon"
eventually flock -n . true
is_gone "$worker" || give_up "the worker outlived the lock"
printed 'two copies' 0 || give_up "two copies ran"

: > ../log
"$PROGRAM" > ../log 2>&1 &
runner=$!
eventually printed 'api       | serving'
"$PROGRAM" 2>&1 | grep -q 'another nudge' || give_up "a second runner wasn't refused"

# SIGTERM stops everything, and the last words are shown.
kill -TERM $runner
status=0
wait $runner || status=$?
test $status = 143 || give_up "exit code $status"
is_gone "$(cat ../worker.pid)" || give_up "the worker outlived the runner"
tail -1 ../log | grep -q goodbye || give_up "the last words were lost"
printed 'two copies' 0 || give_up "two copies ran"
