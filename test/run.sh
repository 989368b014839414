#!/bin/sh
# Tests the output and exit codes of the built program, $PROGRAM. It runs in an empty folder.
set -eu

# Runs a command, saves what it prints in the files out and err, and checks its exit code.
expect_exit() {
  expected_code=$1
  shift
  code=0
  "$@" > out 2> err || code=$?
  if [ "$code" != "$expected_code" ]; then
    echo "$*: expected exit code $expected_code, but got $code: $(cat err)"
    exit 1
  fi
}

expect_text() {
  grep -qF -- "$2" "$1" || { echo "expected '$2' in $1, but got: $(cat "$1")"; exit 1; }
}

printf '%s\r\n' 'PANELSAW 1' 'SHEET 024400 012200 X' 'BLADE 000032' 'TRIM 000100' '1 STRIP 005600' \
  '2 PART 007200 A Left side' '2 WASTE 000500' '2 PART 007200 A Right side' 'END E4ECF39C' > sides.saw
cat > sides.txt <<LAYOUT
sheet 2440 1220 x
blade 3.2
trim 10
part 10 10 720 560 x Left side
part 783.2 10 720 560 x Right side
LAYOUT

expect_exit 0 "$PROGRAM" write sides.txt
cmp out sides.saw
expect_text err "the same as the old writer's"
expect_exit 0 "$PROGRAM" write - --out saved.saw < sides.txt
cmp saved.saw sides.saw

cp sides.txt drawing.txt
expect_exit 2 "$PROGRAM" write - --out drawing.txt < drawing.txt
expect_text err "--out would replace a file that isn't a saw file"
cmp drawing.txt sides.txt
cat drawing.txt | expect_exit 2 "$PROGRAM" write - --out drawing.txt
expect_exit 2 "$PROGRAM" write - --out drawing.txt < sides.txt
ln -s drawing.txt link
expect_exit 2 "$PROGRAM" write sides.txt --out link
cmp drawing.txt sides.txt

echo 'Some other file' > other
expect_exit 2 "$PROGRAM" write - --out other < sides.txt
test ! -s out
ln -s other other_link
expect_exit 2 "$PROGRAM" write sides.txt --out other_link
expect_exit 2 sh -c '"$PROGRAM" write sides.txt --out /dev/stdout 1<> other'
echo 'Some other file' | cmp - other

: > other
expect_exit 0 "$PROGRAM" write sides.txt --out other_link
test -L other_link
cmp other sides.saw

mkfifo pipe
timeout 60 cat pipe > piped &
expect_exit 0 timeout 60 "$PROGRAM" write sides.txt --out pipe
wait
cmp piped sides.saw
expect_exit 0 "$PROGRAM" write sides.txt --out /dev/null
expect_exit 0 "$PROGRAM" write sides.txt --out /dev/zero
test ! -s out
expect_exit 0 "$PROGRAM" write sides.txt --out /dev/stdout
cmp out sides.saw
timeout 60 "$PROGRAM" write sides.txt --out /dev/stdout 2> err | cmp - sides.saw

sed 's/783.2/733.1/' sides.txt > tight.txt
expect_exit 1 "$PROGRAM" write tight.txt
expect_text err 'These parts are 3.1 apart, and the blade needs 3.2'
test ! -s out

expect_exit 0 "$PROGRAM" read sides.saw
expect_text out 'Right side  720 x 560  783.2, 10  x'

examples=$(dirname "$0")/../examples
expect_exit 0 "$PROGRAM" write "$examples/cabinet.txt"
expect_text err '8 parts, 10 offcuts, 17 cuts. Read back as drawn.'
expect_exit 0 "$PROGRAM" arrange "$examples/kitchen.txt" --out kitchen
expect_text err '2 sheets, 16 pieces.'
expect_exit 0 "$PROGRAM" read kitchen-2.saw
expect_exit 1 "$PROGRAM" write "$examples/pinwheel.txt"
expect_text err 'No edge-to-edge cut can separate these parts'

# A job may be saved in any folder, and its names may be links or pipes.
printf '%s\n' 'sheet 1000 600 x' 'blade 3' 'trim 0' 'need 3 1000 400 x Side' > list.txt
mkdir office saw
: > linked.saw
ln -s ../linked.saw saw/job-2.saw
mkfifo saw/job-3.saw
timeout 60 cat saw/job-3.saw > piped &
(cd office && expect_exit 0 timeout 60 "$PROGRAM" arrange ../list.txt --out ../saw/job)
wait
sed '/^$/q' office/out | expect_exit 0 "$PROGRAM" write -
for file in saw/job-1.saw linked.saw piped; do cmp out "$file"; done
test -L saw/job-2.saw

echo 'Some other file' > linked.saw
expect_exit 2 "$PROGRAM" arrange list.txt --out "$PWD/saw/job"
expect_text err "saw/job-2.saw: --out would replace a file that isn't a saw file"
rm saw/job-2.saw
ln -sf ../office saw/job-3.saw
expect_exit 2 "$PROGRAM" arrange list.txt --out saw/job
expect_text err "saw/job-3.saw: --out would replace a file that isn't a saw file"
test ! -e saw/job-2.saw
ln -sfn ../nowhere/a.saw saw/job-3.saw
expect_exit 3 "$PROGRAM" arrange list.txt --out saw/job
expect_text err saw/job-3.saw
test ! -s out

# However a device is named, only a failed write is an error, and a link stays a link.
for device in null zero full; do
  if [ "$device" = full ]; then wanted=3; else wanted=0; fi
  mkdir "$device"
  ln -s "/dev/$device" "$device/job-2.saw"
  ln -s job-2.saw "$device/link"
  for name in "/dev/$device" "/dev/../dev/$device" "$device/job-2.saw" "$device/link" /dev/fd/3; do
    expect_exit "$wanted" "$PROGRAM" write sides.txt --out "$name" 3> "/dev/$device"
    test ! -s out
  done

  expect_exit "$wanted" sh -c '"$PROGRAM" write sides.txt --out /dev/stdout > "$0"' "/dev/$device"
  expect_exit "$wanted" "$PROGRAM" arrange list.txt --out "$device/job"
  test -L "$device/job-2.saw"
  cmp "$device/job-1.saw" piped
  if [ "$wanted" = 0 ]; then cmp "$device/job-3.saw" piped; else expect_text err 'disk is full'; fi
done

expect_exit 3 sh -c '"$PROGRAM" write sides.txt --out /dev/stdout >&-'
expect_text err '"standard output"'

# From number 10 on, this stem's names are too long for a file, so none of them is left over.
long_stem=$(printf '%0249d' 0)
expect_exit 0 "$PROGRAM" arrange list.txt --out "$long_stem"
: > "$long_stem-9.saw"
expect_exit 2 "$PROGRAM" arrange list.txt --out "$long_stem"

expect_exit 2 "$PROGRAM" read missing
expect_text err 'no such file or folder'

expect_exit 0 "$PROGRAM" --help
expect_text out usage
