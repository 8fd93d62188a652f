#!/bin/sh
# Interrupts a save by the built program, $PROGRAM, on a disk with no locks, and runs it again.
# strace stands in for that disk. The first three fcntl calls only look at the standard streams.
set -eu

if ! strace -o /dev/null true 2> /dev/null; then
  echo 'strace is missing, or may not trace here' > "$SKIP_FILE"
  exit 0
fi

no_locks='-o /dev/null -e inject=fcntl:error=ENOLCK:when=4+'
cp "$(dirname "$0")/samples/sherd-marked.pgm" in.pgm

for command in 'embed in.pgm new.pgm --note x' 'extract in.pgm --restore new.pgm'; do
  strace $no_locks -e inject=fsync:signal=KILL "$PROGRAM" $command || true
  cp .new.pgm.*.saving~ leftover

  code=0
  timeout 15 strace $no_locks "$PROGRAM" $command > out 2> err || code=$?
  if [ "$code" != 3 ]; then
    echo "$command: expected exit code 3, but got $code: $(cat err)"
    exit 1
  fi

  grep -q '^picture-notes: new.pgm: .*no other run is saving it, remove .*\.saving~' err
  test ! -s out
  test ! -e new.pgm

  # The hidden file might have been another run's, so it's left alone. The advice works.
  cmp leftover .new.pgm.*.saving~
  rm .new.pgm.*.saving~
  strace $no_locks "$PROGRAM" $command > out
  cmp leftover new.pgm
  rm new.pgm
done
