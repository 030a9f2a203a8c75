#!/bin/sh
# Converts an archive of many rounds on real threads, and checks that every kind of output gets the
# bytes that one core writes to plain files.
set -eu
formats=$(dirname "$0")/../examples/gauge.formats
convert() { "$PROGRAM" convert "$formats" --format vax-d "$@" 2> summary; }

seq 1000000 | tr '0-9' 'A-J' | head -c 4000000 > archive
STET_CORES=1 "$PROGRAM" convert "$formats" archive -f vax-d -o values -r losses 2> expected
[ "$(wc -l < values)" -eq 500001 ]
same() { cmp values "$1" && cmp losses "$2" && cmp expected summary; }

convert archive -o values.1 -r losses.1
same values.1 losses.1

cat archive | convert - -r losses.2 | cat > values.2
same values.2 losses.2

convert archive -o /dev/stdout -r /dev/fd/3 > values.3 3> losses.3
same values.3 losses.3

# These descriptors are pipes that have no name, as in `<(zcat archive.gz)` and `>(gzip)`.
cat archive | convert /dev/fd/3 -o values.4 -r /dev/fd/4 3<&0 4>&1 < /dev/null > /dev/null |
  cat > losses.4
same values.4 losses.4

ln -s values.5 link
mkfifo pipe
timeout 60 cat pipe > losses.5 &
convert archive -o link -r pipe
wait
same values.5 losses.5
[ -L link ]

# An output that fails partway leaves nothing behind.
mkdir small
code=0
(ulimit -f 2000; convert archive -o small/values -r small/losses) || code=$?
[ "$code" -eq 3 ]
[ -z "$(ls -A small)" ]

code=0
convert archive -r small/losses > /dev/full || code=$?
[ "$code" -eq 3 ]
[ -z "$(ls -A small)" ]
