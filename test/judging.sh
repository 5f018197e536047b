#!/bin/sh
# Judges answers with the built program, whose targets and counts use real vector instructions, and
# gives it the longest formula that fits in an argument.
set -e

# Takes an exit code, a text that has to be in the output, and the program's arguments.
expect() {
  expected_code=$1
  expected_text=$2
  shift 2
  code=0
  "$PROGRAM" "$@" > out 2>&1 || code=$?
  if [ "$code" != "$expected_code" ] || ! grep -qF -- "$expected_text" out; then
    echo "$1 $2: expected exit code $expected_code and '$expected_text', but got $code:"
    head -c 2000 out
    exit 1
  fi
}

repeat() { yes "$1" | head -n "$2" | tr -d '\n'; }

# These aren't the answers that set par, so each target is checked against a second formula.
expect 0 'all 128 sizes' judge poland 'r*2/n'
expect 0 'all 85 sizes' judge france '(c>=n/3)+(c>=n-n/3)'
expect 0 'all 256 sizes' judge checkers '(r^c)&1'
expect 0 'all 256 sizes' judge scotland '!((r-c)*(n+~r-c))'
expect 0 'all 256 sizes' judge frame 'n<2||!(r%~-n&&c%~-n)'
expect 0 'all 128 sizes' judge czechia 'c>r||c+r>=n?r*2/n:2'
expect 0 'all 128 sizes' judge diamond 'abs(2*r+1-n)+abs(2*c+1-n)<n'
expect 0 'all 128 sizes' judge japan '25*((2*r+1-n)*(2*r+1-n)+(2*c+1-n)*(2*c+1-n))<=9*n*n'
expect 0 'all 256 sizes' judge tiles 'r%4/2*2+c%4/2'
expect 0 'all 256 sizes' judge sierpinski '(r^c)==r+c'
expect 0 'all 256 sizes' judge rings '(n-1-max(abs(2*r+1-n),abs(2*c+1-n)))/2%3'
expect 0 'all 128 sizes' judge spiral '~min(min(r,n-1-r),min(c+(r==c+1),n-1-c))&1'

expect 2 'the only names are' judge poland -h
expect 2 'too many arguments' judge poland 'r*2/n' --help

# One wrong square or one error is noticed in every lane of a vector, and in the tail after them.
for column in $(seq 224 250); do
  expect 1 'gets 1 of 63,001 squares' judge checkers "(r+c)%2 ^ (n==251 && r==7 && c==$column)"
  expect 1 'gets 1 of 63,001 squares' judge checkers "(r+c)%2 + 0/(n!=251 || r!=7 || c!=$column)"
done

memorized=$(for r in $(seq 0 7); do for c in $(seq 0 7); do
  printf 'r==%d&&c==%d?%d:' "$r" "$c" $(((r + c) % 2))
done; done)
expect 1 'The smallest failing size is 9.' judge checkers "${memorized}0"

# A picture that's the same at every size is counted in one pass, on either side of the diagonal.
expect 1 'fails at 56 of the 256' judge checkers '(r+c)%2 ^ (r==200 && c==31)'
expect 1 'fails at 56 of the 256' judge checkers '(r+c)%2 ^ (r==31 && c==200)'
expect 1 'from 6,272 to 0 over all' judge checkers '(r+c)%2 ^ (r>=200 && r<=200 && c<112)'

every_size=$(for n in $(seq 1 16); do for r in $(seq 0 $((n - 1))); do for c in $(seq 0 $((n - 1))); do
  printf 'n==%d&&r==%d&&c==%d?%d:' "$n" "$r" "$c" $(((r + c) % 2))
done; done; done)
expect 1 'The smallest failing size is 17.' judge checkers "${every_size}0"

expect 1 'The smallest failing size is 2.' judge checkers "$(repeat 'r?1:c?2:' 16000)0"
expect 0 'Accepted' judge checkers "$(repeat '(' 65000)r+c&1$(repeat ')' 65000)"
expect 0 'Accepted' judge france "c*3/n$(repeat '+0' 65000)"
expect 1 'colors may be swapped' judge checkers "$(repeat '(' 65000)~r+c&1$(repeat ')' 65000)"
expect 1 'from 2,829,056 to 0 over all' judge poland "1-r*2/n$(repeat '+0' 65000)"
expect 0 '255 ' draw --size 256 "c$(repeat '/r' 65000)"

# Each of these 32,000 comparisons is nested in all of the later ones, and is a candidate for a hint.
code=0
timeout 60 "$PROGRAM" judge checkers "$(repeat '(' 32000)r$(repeat '<c)' 32000)" > out || code=$?
if [ "$code" != 1 ]; then
  echo "a deep nest of comparisons: expected exit code 1 within a minute, but got $code"
  exit 1
fi

# Whatever it was asked to print, it exits with 3 if that's lost.
for arguments in list 'show poland' 'judge poland r*2/n' 'judge poland r' language 'draw r' \
    help --help 'judge -h'; do
  code=0
  (set -f; exec "$PROGRAM" $arguments >&- 2> out) || code=$?
  if [ "$code" != 3 ]; then
    echo "$arguments: expected exit code 3 for lost output, but got $code"
    exit 1
  fi
done
