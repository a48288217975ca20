#!/bin/sh
# Runs the built program on the example, with real files, processes and signals.
set -eu
example=$(dirname "$0")/../example

expect_text() {
  grep -qF -- "$2" "$1" || { echo "expected '$2' in $1, but got: $(cat "$1")"; exit 1; }
}

wait_for() {
  for _ in $(seq 300); do
    [ -e "$1" ] && return
    sleep 0.1
  done
  echo "$1 never appeared"
  exit 1
}

# The cup final never ends, so a standby runs and the front page is made again. A named pipe in
# place of the copy doesn't hold up the night.
cp -r "$example" late
rm late/copy/final.txt
mkfifo late/copy/final.txt
sed 's/"spare_seconds": 1/"spare_seconds": 6/' "$example/plan.json" > late/plan.json
"$PROGRAM" late --press 16s --machine late/platesetter --out first > report
expect_text report 'otters (standby for final): pages 3, 4'
expect_text report "final: the copy can't be read"
expect_text report 'plate-1-try-1: page 1 changed'
expect_text first/plates/plate-1-try-2.txt 'Otters return to the mill race .......... page 3'
expect_text first/plates/plate-1-try-2.log 'is exposing'
expect_text first/edition.txt 'OTTERS, from page 3'
cmp report first/report.txt

# Here it's finished while the other plates are being made, so nothing is wasted.
cp -r "$example" prompt
"$PROGRAM" prompt --press 1m --machine prompt/platesetter --out second > report &
night=$!
wait_for second/plates/plate-1-try-1.log
printf 'won on penalties.\nENDS\n' >> prompt/copy/final.txt
wait "$night"
expect_text report 'Plates wasted: none'
expect_text second/edition.txt 'won on penalties.'

# Both machines are at work at once, and a signal stops them and whatever they started.
cat > stuck <<'END'
#!/bin/sh
sleep 50 &
echo $! > "new.$1" && mv "new.$1" "helper.$1"
wait
END
chmod +x stuck
sed -i 's/"plate_seconds": 2/"plate_seconds": 30/' prompt/plan.json
"$PROGRAM" prompt --press 5m --machine ./stuck --out third > report &
night=$!
wait_for helper.1
wait_for helper.2
kill -TERM "$night"
code=0
wait "$night" || code=$?
[ "$code" = 143 ]
expect_text report 'NOT released: the run was interrupted'
[ ! -e third/edition.txt ]
for helper in $(cat helper.1 helper.2); do
  if kill -0 "$helper" 2> /dev/null; then echo "a machine's helper is still running"; exit 1; fi
done

# A machine that's killed hasn't made its plate. Nor has one that's stopped for taking too long,
# even if it then exits with 0.
cat > unlucky <<'END'
#!/bin/sh
case $2 in
  */plate-1-try-1.txt) kill -KILL $$ ;;
  */plate-2-try-1.txt) trap 'exit 0' TERM; sleep 50 & wait ;;
esac
END
chmod +x unlucky
cp -r prompt hasty
sed -i 's/"plate_seconds": 30/"plate_seconds": 2/' hasty/plan.json
"$PROGRAM" hasty --press 5m --machine ./unlucky --out remade > report
expect_text report 'plate-1-try-1: machine 1 spoiled it: it was killed by signal 9'
expect_text report 'plate-2-try-1: machine 2 spoiled it: it took too long'
expect_text report 'plate-1-try-2: pages 1, 6'
expect_text report 'plate-2-try-2: pages 2, 5'

# A report that can't be printed is still saved.
code=0
"$PROGRAM" prompt --press 5m --machine true --out fourth > /dev/full || code=$?
[ "$code" = 3 ]
expect_text fourth/report.txt 'is released'

# A machine that can't be found or run is refused before anything is put in --out.
cp unlucky not-executable
chmod -x not-executable
for machine in ./platesettr platesettr unlucky ./not-executable ./prompt ''; do
  code=0
  "$PROGRAM" prompt --press 2s --machine "$machine" --out refused > report 2> log || code=$?
  [ "$code" = 2 ] || { echo "--machine '$machine' exited with $code"; exit 1; }
  expect_text log '--machine'
  [ ! -e refused ]
done
