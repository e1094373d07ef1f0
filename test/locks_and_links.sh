#!/bin/sh
# Tries the built program, $PROGRAM, with the system's own locks, links, pipes, permissions and open
# files.
set -eu

entry() {
  printf '{"name":"%s",%s,"size":%s,"sha256":"%s"}' \
    "$1" "$2" "$(wc -c < "srv/$1")" "$(sha256sum < "srv/$1" | cut -c1-64)"
}

mkdir srv
seq 1000 > srv/full-1
seq 1001 > srv/full-2
echo 1001 > srv/1-2
cat > srv/index.json <<END
{"newest":2,"files":[
  $(entry full-1 '"kind":"catalog","to":1'),
  $(entry full-2 '"kind":"catalog","to":2'),
  $(entry 1-2 '"kind":"update","from":1,"to":2')]}
END
echo '{"tablets":[{"id":"recife","edition":1,"limit":100}]}' > tablets.json

# Runs the program, saves what it prints in the files out and err, and checks its exit code.
expect_exit() {
  expected=$1
  shift
  code=0
  "$PROGRAM" srv tablets.json "$@" > out 2> err || code=$?
  [ "$code" = "$expected" ] || { echo "expected exit code $expected, not $code: $(cat err)"; exit 1; }
}

echo 'A link or a pipe in place of a file stops the run.'
cp srv/index.json first-index
mv srv/1-2 srv/moved
ln -s moved srv/1-2
expect_exit 2
rm srv/1-2
mkfifo srv/1-2
expect_exit 2
mv srv/moved srv/1-2
cmp srv/index.json first-index

echo 'A run waits for a publisher that holds the lock.'
exec 8< srv
flock 8
"$PROGRAM" srv tablets.json > out 8<&- &
pruner=$!
sleep 1
cmp srv/index.json first-index
chmod 640 srv/index.json
exec 8<&-
wait "$pruner"
grep -qx 'withdraw full-1' out
test "$(grep -c full-1 srv/index.json)" = 0

echo 'The index keeps its permissions, and the withdrawn file stays for now.'
test "$(stat -c %a srv/index.json)" = 640
expect_exit 0
test -f srv/full-1

echo 'A download that has begun can finish after its file is deleted.'
exec 7< srv/full-1
expect_exit 0 --grace-days 0
grep -qx 'delete full-1' out
test "$(cd srv && echo *)" = '1-2 full-2 index.json'
test "$(wc -l <&7)" = 1000

echo 'A run that waits for the lock follows a link that the publisher points at a new folder.'
mv srv first
ln -s first srv
exec 8< srv
flock 8
"$PROGRAM" srv tablets.json > out 8<&- &
pruner=$!
sleep 1
cp -a first second
ln -sfn second srv
echo '{"tablets":[{"id":"recife","edition":2,"limit":100}]}' > tablets.json
exec 8<&-
wait "$pruner"
grep -qx 'withdraw 1-2' out
grep -q '"1-2"' second/.withdrawn.json
grep -q '"1-2"' first/index.json
test "$(grep -c '"1-2"' first/.withdrawn.json)" = 0
