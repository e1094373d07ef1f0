#!/bin/sh
# Tries the built program, $PROGRAM, on a real folder.
set -eu

entry() {
  printf '{"name":"%s",%s,"size":%s,"sha256":"%s"}' \
    "$1" "$2" "$(wc -c < "srv/$1")" "$(sha256sum < "srv/$1" | cut -c1-64)"
}

mkdir srv
seq 1000 > srv/full-1
seq 1001 > srv/full-2
echo 1001 > srv/1-2
cat > srv/index.json <<END
{"newest":2,"files":[
  $(entry full-1 '"kind":"catalog","to":1'),
  $(entry full-2 '"kind":"catalog","to":2'),
  $(entry 1-2 '"kind":"update","from":1,"to":2')]}
END
echo '{"tablets":[{"id":"recife","edition":1,"limit":100}]}' > tablets.json

"$PROGRAM" srv tablets.json > out
grep -qx 'withdraw full-1' out
test "$(grep -c full-1 srv/index.json)" = 0
test -f srv/full-1

"$PROGRAM" srv tablets.json --grace-days 0 > out
grep -qx 'delete full-1' out
test "$(cd srv && echo *)" = '1-2 full-2 index.json'
