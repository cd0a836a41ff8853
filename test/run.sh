#!/bin/sh
# Runs the built program, $PROGRAM, with its C core.
set -eu

# Runs the program, and checks its exit code and that it prints some text.
check() {
  expected_code=$1
  expected_text=$2
  shift 2
  code=0
  "$PROGRAM" "$@" > out 2>&1 || code=$?
  if [ "$code" != "$expected_code" ] || ! grep -qF -- "$expected_text" out; then
    echo "$*: expected '$expected_text' and exit code $expected_code, but got $code:"
    tail -n 40 out
    exit 1
  fi
}

check 0 'row(1 *column(2 *3))' play oovo
check 0 'Window 1 has focus, but no cells.' play ovoooooooookkkkkkkkk
check 1 'Focus used to be on window 1' play ovosoLh
check 1 'Difference 1 of 6: o o s o J k' find
check 0 'Nothing differs within 10 keys' find --keys osvthjkl --depth 10
check 2 'must be letters' play oq
check 2 'no window would ever be open' find --keys ''
check 0 usage --help
check 0 'habits FILE' --help
check 0 --ascii --help
check 0 '::1:::::*2:::' play oo --ascii --width 13 --height 1

printf 'push down: J k\n' > breaks.txt
printf 'glance: hl\n' > keeps.txt
check 1 'push down: differs after o o s o' habits breaks.txt
check 0 'glance: same within 1 key after o o' habits keeps.txt --after oo --depth 1
check 2 "couldn't read the habits" habits missing.txt

# A report that's lost to a full disk gives no verdict, whether the cores agree or differ.
if [ -c /dev/full ]; then
  for arguments in 'play oo' 'find --depth 5' 'play oosoJk' 'find' 'find --height 5000' \
    'habits breaks.txt' 'habits keeps.txt --depth 3'; do
    code=0
    "$PROGRAM" $arguments > /dev/full 2> out || code=$?
    if [ "$code" != 101 ] || ! grep -qF "couldn't write" out; then
      echo "$arguments: expected exit code 101 and a message on a full disk, but got $code:"
      cat out
      exit 1
    fi
  done
fi

# A deep tree, a long session and the largest screen.
repeat() { yes "$1" | head -n "$2" | tr -d '\n'; }
check 1 'takes 2 keys after' find --after "$(repeat sovo 150)" --show 0
check 0 'After key 20002, x' play "oo$(repeat voKx 5000)"
check 1 'takes 6 keys' find --show 0 --width 65535 --height 65535

# Twenty habits at the default depth, none of which can stop early.
for keys in h j k l hl lh jk kj hh jj kk ll hjkl o so vo to oso ovo oto; do
  echo "$keys: $keys"
done > twenty.txt
check 0 'oto: same within 8 keys' habits twenty.txt
