#!/bin/sh
# Tests the output and exit codes of the built program, $PROGRAM. It runs in an empty folder.
set -eu

# Runs a command, saves what it prints in the files out and err, and checks its exit code.
expect_exit() {
  expected_code=$1
  shift
  code=0
  "$@" > out 2> err || code=$?
  if [ "$code" != "$expected_code" ]; then
    echo "$*: expected exit code $expected_code, but got $code: $(cat err)"
    exit 1
  fi
}

expect_text() {
  grep -qF -- "$2" "$1" || { echo "expected '$2' in $1, but got: $(cat "$1")"; exit 1; }
}

echo '2026-11-28T14:00:00Z 14025000 K1ABC 21.5 -0.3' > log.txt
expect_exit 0 "$PROGRAM" pack log.txt -o log.spots
expect_exit 0 "$PROGRAM" list - < log.spots
diff log.txt out

ln -s log.txt soft_link
ln log.txt hard_link
cp log.txt original.txt
for input in log.txt /dev/stdin -; do
  for output in log.txt soft_link hard_link; do
    expect_exit 2 "$PROGRAM" pack "$input" -o "$output" < log.txt
    expect_text err 'would overwrite the input'
    cmp original.txt "$output"
  done
done

# A redirected input can still go to a new file, over another spot file or down a pipe.
echo SKIMSPT1 > older.spots
for output in new.spots older.spots; do
  expect_exit 0 "$PROGRAM" pack - -o "$output" < log.txt
  cmp log.spots "$output"
done
"$PROGRAM" pack - -o /dev/stdout < log.txt | cmp - log.spots

# Text is kept even if nothing shows that it's the input.
{ echo '# header'; cat log.txt; } > headed.txt
cp headed.txt original
(read -r header; expect_exit 2 "$PROGRAM" pack - -o headed.txt) < headed.txt
expect_text err "would overwrite something that isn't a spot file"
cmp original headed.txt

# So is text behind a link, and text that's written while pack is reading.
expect_exit 2 "$PROGRAM" pack headed.txt -o soft_link
expect_exit 2 sh -c '"$PROGRAM" pack headed.txt -o soft_link 1< log.txt'
cmp original.txt log.txt
mkfifo pipe
tee late.txt < log.txt > pipe &
expect_exit 2 "$PROGRAM" pack pipe -o late.txt
wait
cmp log.txt late.txt

# Adding to standard output or writing to a named pipe replaces nothing.
"$PROGRAM" pack log.txt -o /dev/stdout >> late.txt
cat log.txt log.spots | cmp - late.txt
"$PROGRAM" pack log.txt -o pipe &
cmp pipe log.spots
wait $!

head -c 40 log.spots > short.spots
expect_exit 1 "$PROGRAM" list short.spots
expect_text err 'but 24 bytes follow'

# Editing a file that list refuses doesn't wipe it.
{ cat log.spots; printf x; } > damaged.spots
cp damaged.spots edited.spots
"$PROGRAM" list edited.spots 2> list_err | grep -v DL5XZ |
  expect_exit 1 "$PROGRAM" pack - -o edited.spots
expect_text list_err 'but 33 bytes follow'
expect_text err 'no spots'
cmp damaged.spots edited.spots

# fix spares all of its inputs, however they arrive and whatever the output calls them.
echo K1ABC > known.txt
echo W1AW > master.txt
for victim in log.spots known.txt; do
  cp "$victim" original
  ln -sf "$victim" soft_link
  ln -f "$victim" hard_link
  for input in "$victim" /dev/stdin -; do
    case $victim in
      log.spots) set -- "$input" -k known.txt ;;
      known.txt) set -- log.spots -k "$input" -k master.txt ;;
    esac
    for output in "$victim" soft_link hard_link; do
      expect_exit 2 "$PROGRAM" fix "$@" -o "$output" < "$victim"
      expect_text err 'would overwrite the input'
      cmp /dev/null out
      cmp original "$output"
    done
  done
done

# Either can still be redirected when the output is another file.
expect_exit 0 "$PROGRAM" fix - -k known.txt -o fixed.spots < log.spots
expect_exit 0 "$PROGRAM" fix log.spots -k - -o fixed.spots < known.txt
expect_text err 'fixed 0 of 0 suspected busts in 1 spot'
cmp log.spots fixed.spots

# fix refuses an output that's where it prints, whatever that's called and whatever kind of file.
refusal="bustfinder: --out can't be standard output or standard error"
for stream in stdout stderr; do
  case $stream in
    stdout) fd=1 other=2 ;;
    stderr) fd=2 other=1 ;;
  esac
  : > sink
  ln -f sink hard_link
  ln -sf sink soft_link
  ln -sf "/dev/$stream" stream_link
  for output in "/dev/$stream" "/dev/fd/$fd" /dev/fd/3 stream_link sink soft_link hard_link; do
    run="\"\$PROGRAM\" fix log.spots -o $output"
    for way in "$fd> sink" "$fd>> sink" "$fd<> sink"; do
      : > sink
      expect_exit 2 sh -c "$run $way 3>&$fd"
      test "$(cat sink out err)" = "$refusal"
    done

    case $output in sink | soft_link | hard_link) continue ;; esac
    sh -c "$run 3>&$fd $other> out; echo \$? > code" 2>&1 | cat > sink
    test "$(cat code sink out)" = "$(printf '2\n%s' "$refusal")"
  done
done

# A terminal has one more name. This gives fix a terminal of its own.
for output in /dev/stdout /dev/tty '"$(tty)"'; do
  expect_exit 2 script -qec "\"\$PROGRAM\" fix log.spots -o $output" /dev/null < /dev/null
  test "$(tr -d '\r' < out)" = "$refusal"
done

# A dry run always works, and so does a pipe that fix doesn't print to.
expect_exit 0 "$PROGRAM" fix log.spots -o /dev/null
expect_text err 'fixed 0 of 0'
"$PROGRAM" fix log.spots -o /dev/null > /dev/null 2>&1
"$PROGRAM" fix log.spots -o /dev/fd/3 3>&1 > out 2> err | cmp - log.spots

# The limits in package.stet let every list be read, however its option is spelled.
expect_exit 0 "$PROGRAM" find log.spots -kknown.txt --known=master.txt --known original

expect_exit 2 "$PROGRAM" list missing
expect_text err 'no such file or folder'

expect_exit 0 "$PROGRAM" --help
expect_text out usage
