#!/bin/sh
# Runs a very large paper: 256 pages on 32 plates, and 1,020 stories that are each continued. Half
# of them never come, and there's no time to wait for them.
set -eu
pages=${PAGES:-256}
mkdir -p news/copy news/standby

awk -v pages="$pages" '
function write(file, name,    paragraph) {
  print "News of " name > file
  for (paragraph = 0; paragraph < 20; paragraph++) {
    print "\nThe quick brown fox jumps over the lazy dog, and the town council is said to be" > file
    print "looking into the matter with some urgency, according to " name "." > file
  }
  print "ENDS" > file
  close(file)
}
BEGIN {
  printf "{\"title\": \"Sunday\", \"width\": 60, \"plate_seconds\": 60, \"spare_seconds\": 0, \"plates\": ["
  for (page = 1; page <= pages; page++) {
    printf "%s%d%s", page == 1 ? "[" : page % 8 == 1 ? ",[" : ",", page, page % 8 == 0 ? "]" : ""
  }
  printf "], \"stories\": ["
  count = 4 * (pages - 1)
  for (n = 0; n < count; n++) {
    page = 2 + n % (pages - 1)
    printf "%s{\"story\": \"s%d\", \"pointer\": \"Inside\", \"spaces\": ", n ? "," : "", n
    printf "[{\"page\": %d, \"lines\": 40}, {\"page\": %d, \"lines\": 40}]}", page, 2 + (page + 20) % (pages - 1)
    if (n % 2) write("news/copy/s" n ".txt", "s" n); else write("news/standby/b" n ".txt", "b" n)
  }
  printf "], \"standbys\": ["
  for (n = 0; n < count; n += 2) printf "%s\"b%d\"", n ? "," : "", n
  print "]}"
}' > news/plan.json

start=$(date +%s)
"$PROGRAM" news --press 59s --machine true --out out > report 2> log
echo "$pages pages took $(( $(date +%s) - start )) s"
[ "$(grep -c '(standby for' report)" = $(( 2 * (pages - 1) )) ]
[ "$(grep -c ', from page' out/edition.txt)" = $(( 4 * (pages - 1) )) ]
grep -qx 'Plates wasted: none' report

# An extra page's stories find the standbys gone, and then every replaced story comes. There's no
# time to take any back. They're judged at each look, which mustn't hold up that page once it's ready.
cp -r news short
extra=$(seq 100 | sed 's/.*/{"story": "x&", "spaces": [{"page": '$(( pages + 1 ))', "lines": 80}]},/' | tr -d '\n')
sed -i "s/\"plates\": \[/&[$(( pages + 1 ))],/; s/\"stories\": \[/&$extra/" short/plan.json
"$PROGRAM" short --press 59s --machine true --out judged > report 2> log &
night=$!
for _ in $(seq 300); do
  [ "$(grep -c 'has made' log)" = $(( pages / 8 )) ] && break
  sleep 0.1
done
for standby in short/standby/b*.txt; do mv "$standby" "short/copy/s${standby##*/b}"; done
sleep 1
start=$(date +%s)
for story in $(seq 100); do cp short/copy/s1.txt "short/copy/x$story.txt"; done
wait "$night"
took=$(( $(date +%s) - start ))
echo "with every replaced story waiting to be taken back, the last page took $took s"
[ "$took" -le 10 ]
[ "$(grep -c 'came too late' report)" = $(( 2 * (pages - 1) )) ]

# Every story is changed at once, when there's no time left to remake a plate. Those corrections are
# judged at each look, which mustn't hold up the last story.
for standby in news/standby/b*.txt; do mv "$standby" "news/copy/s${standby##*/b}"; done
mv news/copy/s0.txt last.txt
sed -i 's/"spare_seconds": 0/"spare_seconds": 600/; s/"standbys": \[.*\]}/"standbys": []}/' news/plan.json
"$PROGRAM" news --press 5m --machine true --out changed > report 2> log &
night=$!
for _ in $(seq 200); do
  [ "$(grep -c 'has made' log)" = $(( pages / 8 - 2 )) ] && break
  sleep 0.1
done
start=$(date +%s)
sed -i 's/lazy/idle/' news/copy/*.txt
mv last.txt news/copy/s0.txt
wait "$night"
took=$(( $(date +%s) - start ))
echo "after a change to every story, the last one took $took s"
[ "$took" -le 30 ]
[ "$(grep -c 'came too late' report)" -gt $(( 3 * pages )) ]

# The deepest space and the largest limit, with half a million TRIM paragraphs besides. The story
# loses all of those and exactly its limit, and the report lists each one.
mkdir -p overset/copy
cat > overset/plan.json <<'END'
{"title": "Sunday", "width": 40, "plate_seconds": 1, "spare_seconds": 0, "max_cut": 10000,
 "plates": [[1]], "standbys": [], "stories": [{"story": "saga", "spaces": [{"page": 1, "lines": 10000}]}]}
END
awk 'BEGIN {
  print "Saga"
  for (n = 1; n <= 519999; n++) print (n < 20000 ? "" : "TRIM") "\nPart " n
  print "ENDS"
}' > overset/copy/saga.txt
"$PROGRAM" overset --press 30s --machine true --out cut > report 2> log
grep -q 'saga is cut by 510,000 lines' log
seq 519999 > parts
{ sed -n 's/^  Part //p' cut/edition.txt; sed -n 's/^  saga, paragraph \(.*\): Part \1$/\1/p' report; } | cmp - parts

# A thousand late stories on one plate, each with its own amount of room. Story n names the standby
# that's n / 2 long, so every choice has to be weighed against all of the others.
mkdir -p named/standby
awk 'BEGIN {
  printf "{\"title\": \"Sunday\", \"width\": 40, \"plate_seconds\": 60, \"spare_seconds\": 0,"
  printf "\"plates\": [[1]], \"stories\": ["
  for (n = 1; n <= 1000; n++) {
    printf "%s{\"story\": \"s%d\", \"standby\": \"b%d\", ", (n > 1 ? "," : ""), n, n
    printf "\"spaces\": [{\"page\": 1, \"lines\": %d}]}", n + 2
    file = "named/standby/b" n ".txt"
    print "News of b" n > file
    for (line = 0; line < n / 2; line++) print "\nMore." > file
    print "ENDS" > file
    close(file)
  }
  printf "], \"standbys\": ["
  for (n = 1; n <= 1000; n++) printf "%s\"b%d\"", (n > 1 ? "," : ""), n
  print "]}"
}' > named/plan.json
start=$(date +%s)
"$PROGRAM" named --press 59s --machine true --out dealt > report 2> log
echo "a thousand named standbys took $(( $(date +%s) - start )) s"
[ "$(grep -c '^  b\([0-9]*\) (standby for s\1): page 1$' report)" = 1000 ]
