#!/bin/sh
# Tests the built program, $PROGRAM, with real links, pipes, redirection and a terminal. It runs in
# an empty folder.
set -eu

top=$PWD
trap '[ $? = 0 ] || echo "failed in the part named: $part_name"' EXIT

# Begins a part in a new folder, which has just one spot in log.txt, and packed in log.spots.
part() {
  part_name=$1
  mkdir "$top/$part_name"
  cd "$top/$part_name"
  echo '2026-11-28T14:00:00Z 14025000 K1ABC 21.5 -0.3' > log.txt
  "$PROGRAM" pack log.txt -o log.spots
}

# Runs a command, saves what it prints in the files out and err, and checks its exit code.
expect_exit() {
  expected_code=$1
  shift
  code=0
  "$@" > out 2> err || code=$?
  if [ "$code" != "$expected_code" ]; then
    echo "$*: expected exit code $expected_code, but got $code: $(cat err)"
    exit 1
  fi
}

expect_text() {
  grep -qF -- "$2" "$1" || { echo "expected '$2' in $1, but got: $(cat "$1")"; exit 1; }
}

# Gives a file two more names, soft_link and hard_link.
link_to() {
  ln -sf "$1" soft_link
  ln -f "$1" hard_link
}

stream_refusal="bustfinder: --out can't be standard output or standard error"

part 'there is help'
expect_exit 0 "$PROGRAM" --help
expect_text out usage

part 'list reads a redirected file'
expect_exit 0 "$PROGRAM" list - < log.spots
diff log.txt out

part 'list refuses a file that is missing or cut short'
expect_exit 2 "$PROGRAM" list missing
expect_text err 'no such file or folder'
head -c 40 log.spots > short.spots
expect_exit 1 "$PROGRAM" list short.spots
expect_text err 'but 24 bytes follow'

part 'the limits in package.stet let every list be read, however its option is spelled'
for list in first second third; do echo K1ABC > "$list"; done
expect_exit 0 "$PROGRAM" find log.spots -kfirst --known=second --known third

part 'pack spares its input, however that arrives and whatever the output calls it'
link_to log.txt
cp log.txt original
for input in log.txt /dev/stdin -; do
  for output in log.txt soft_link hard_link; do
    expect_exit 2 "$PROGRAM" pack "$input" -o "$output" < log.txt
    expect_text err 'would overwrite the input'
    cmp original "$output"
  done
done

part 'pack sends a redirected input to a new file, over another spot file or down a pipe'
echo SKIMSPT1 > older.spots
for output in new.spots older.spots; do
  expect_exit 0 "$PROGRAM" pack - -o "$output" < log.txt
  cmp log.spots "$output"
done
"$PROGRAM" pack - -o /dev/stdout < log.txt | cmp - log.spots

part 'pack keeps text, even if nothing shows that it is the input'
{ echo '# header'; cat log.txt; } > headed.txt
cp headed.txt original
(read -r header; expect_exit 2 "$PROGRAM" pack - -o headed.txt) < headed.txt
expect_text err "would overwrite something that isn't a spot file"
cmp original headed.txt

part 'pack keeps text that is behind a link'
cp log.txt other.txt
link_to other.txt
expect_exit 2 "$PROGRAM" pack log.txt -o soft_link
expect_exit 2 sh -c '"$PROGRAM" pack log.txt -o soft_link 1< other.txt'
cmp log.txt other.txt

part 'pack keeps text that is written while it reads'
mkfifo pipe
tee late.txt < log.txt > pipe &
expect_exit 2 "$PROGRAM" pack pipe -o late.txt
wait
cmp log.txt late.txt

part 'pack adds to standard output, and writes to a named pipe'
cp log.txt other.txt
"$PROGRAM" pack log.txt -o /dev/stdout >> other.txt
cat log.txt log.spots | cmp - other.txt
mkfifo pipe
"$PROGRAM" pack log.txt -o pipe &
cmp pipe log.spots
wait $!

part 'editing a file that list refuses does not wipe it'
{ cat log.spots; printf x; } > damaged.spots
cp damaged.spots edited.spots
"$PROGRAM" list edited.spots 2> list_err | grep -v DL5XZ |
  expect_exit 1 "$PROGRAM" pack - -o edited.spots
expect_text list_err 'but 33 bytes follow'
expect_text err 'no spots'
cmp damaged.spots edited.spots

part 'fix spares all of its inputs, however they arrive and whatever the output calls them'
echo K1ABC > known.txt
echo W1AW > master.txt
for victim in log.spots known.txt; do
  cp "$victim" original
  link_to "$victim"
  for input in "$victim" /dev/stdin -; do
    case $victim in
      log.spots) set -- "$input" -k known.txt ;;
      known.txt) set -- log.spots -k "$input" -k master.txt ;;
    esac
    for output in "$victim" soft_link hard_link; do
      expect_exit 2 "$PROGRAM" fix "$@" -o "$output" < "$victim"
      expect_text err 'would overwrite the input'
      cmp /dev/null out
      cmp original "$output"
    done
  done
done

part 'fix reads a redirected spot file or list, if the output is another file'
echo K1ABC > known.txt
expect_exit 0 "$PROGRAM" fix - -k known.txt -o fixed.spots < log.spots
expect_exit 0 "$PROGRAM" fix log.spots -k - -o fixed.spots < known.txt
expect_text err 'fixed 0 of 0 suspected busts in 1 spot'
cmp log.spots fixed.spots

part 'fix refuses an output that it prints to, whatever its name and its kind'
for stream in stdout stderr; do
  case $stream in
    stdout) fd=1 other=2 ;;
    stderr) fd=2 other=1 ;;
  esac
  : > sink
  link_to sink
  ln -sf "/dev/$stream" stream_link
  for output in "/dev/$stream" "/dev/fd/$fd" /dev/fd/3 stream_link sink soft_link hard_link; do
    run="\"\$PROGRAM\" fix log.spots -o $output"
    for way in "$fd> sink" "$fd>> sink" "$fd<> sink"; do
      : > sink
      expect_exit 2 sh -c "$run $way 3>&$fd"
      test "$(cat sink out err)" = "$stream_refusal"
    done

    case $output in sink | soft_link | hard_link) continue ;; esac
    sh -c "$run 3>&$fd $other> out; echo \$? > code" 2>&1 | cat > sink
    test "$(cat code sink out)" = "$(printf '2\n%s' "$stream_refusal")"
  done
done

part 'fix refuses its terminal, under any of its names'
for output in /dev/stdout /dev/tty '"$(tty)"'; do
  # script gives fix a terminal of its own.
  expect_exit 2 script -qec "\"\$PROGRAM\" fix log.spots -o $output" /dev/null < /dev/null
  test "$(tr -d '\r' < out)" = "$stream_refusal"
done

part 'fix allows a dry run, and a pipe that it does not print to'
expect_exit 0 "$PROGRAM" fix log.spots -o /dev/null
expect_text err 'fixed 0 of 0'
"$PROGRAM" fix log.spots -o /dev/null > /dev/null 2>&1
"$PROGRAM" fix log.spots -o /dev/fd/3 3>&1 > out 2> err | cmp - log.spots
