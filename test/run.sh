#!/bin/sh
# Plays the built program, $PROGRAM, in an empty folder.
set -eu

expect_text() {
  grep -qF -- "$1" out || { echo "expected '$1', but got:"; cat out; exit 1; }
}

# Neither a 10 MB line nor bytes that aren't text stop the game.
{ head -c 10000000 /dev/zero | tr '\0' x; printf '\n\377\376\r\ntheft vera\r\n'; } | "$PROGRAM" > out
expect_text "Raised #1 Who stole Vera's sapphire?"

# Input that can't be read, which here is a folder, ends the game with 1 and no account.
status=0
"$PROGRAM" < . > out 2>&1 || status=$?
[ "$status" -eq 1 ] || { echo "expected exit code 1, but got $status"; exit 1; }
expect_text 'stokers: '
if grep -qF 'Loose ends' out; then echo 'expected no account'; exit 1; fi

# Output that can't be written ends the game with 101.
status=0
echo 'theft vera' | "$PROGRAM" --seed 1 > /dev/full 2> out || status=$?
[ "$status" -eq 101 ] || { echo "expected exit code 101, but got $status"; exit 1; }

# A whole night. The last line comes after dawn, and isn't read.
cat > night.txt <<'NIGHT'
theft vera
vow rook nell
love jude vera
clue rook
peril nell
arrest moss vera
rescue rook nell
wed jude vera
disguise jude
death moss
love rook nell
betray vera rook
clue nell
unmask rook jude
spurn nell rook
revenge rook vera
vow jude vera
theft nell
rescue jude vera
peril rook
clue jude
theft jude
death rook
arrest vera jude
escape vera
NIGHT
"$PROGRAM" --seed 7 < night.txt > out
expect_text '== DAWN'
cat > expected <<'ENDS'
#11 Who stole Nell's spyglass?
#14 Will Vera escape hanging for Jude's fiddle?
ENDS
sed '1,/^== Loose ends/d' out | diff expected -

# Each scene is printed before the next line is typed.
mkfifo keys
"$PROGRAM" < keys > out &
exec 3> keys
echo 'peril nell' >&3
for _ in $(seq 100); do
  if grep -qF 'scene 2 of 24' out; then break; fi
  sleep 0.1
done
expect_text 'scene 2 of 24'
exec 3>&-
wait $!

# A game that's killed has kept all that it showed.
"$PROGRAM" --seed 1 --keep tale.txt < keys > out &
exec 3> keys
printf 'THEFT  vera :  Gone!\ndeath vera\nremind 1:\nclue rook\nback\n' >&3
for _ in $(seq 100); do
  if grep -qF 'Took back' out; then break; fi
  sleep 0.1
done
expect_text 'Took back 3: clue rook'
kill -KILL $!
wait $! 2> /dev/null || true
exec 3>&-
printf 'night 1\ntheft vera: Gone!\nremind 1\n' | cmp - tale.txt

# Opening it again doesn't even replace it with a copy.
ln tale.txt same.txt
"$PROGRAM" --keep tale.txt < /dev/null > out
expect_text 'scene 3 of 24'
[ tale.txt -ef same.txt ] || { echo 'expected the same file'; exit 1; }

# A folder, a pipe or an endless device is no place for a manuscript, and each is called what it is.
mkdir drawer
ln -s drawer shortcut
for place in . drawer drawer/ shortcut keys /dev/zero; do
  status=0
  "$PROGRAM" --keep "$place" < /dev/null > out 2>&1 || status=$?
  [ "$status" -eq 1 ] || { echo "expected exit code 1 for $place, but got $status"; exit 1; }
  expect_text 'stokers: '
  if [ -d "$place" ]; then
    right='folder' wrong='pipe|socket|device'
  else
    right='a pipe, a socket or a device' wrong='folder'
  fi
  expect_text "$right"
  if grep -qE "$wrong" out; then echo "expected no $wrong for $place, but got:"; cat out; exit 1; fi
done

# The largest manuscript has 24 scenes, each of 1,000 characters of four bytes.
longest=$(printf '🔥%.0s' $(seq 1000))
head -n 24 night.txt | sed "s/\$/: $longest/" > scenes.txt
"$PROGRAM" --seed 7 --keep long.txt < scenes.txt > out
{ echo 'night 7'; cat scenes.txt; } | cmp - long.txt
sed -n '/^== DAWN/,$p' out > expected
"$PROGRAM" --keep long.txt < /dev/null | sed -n '/^== DAWN/,$p' | cmp expected -

# Each of its scenes is cut with all its words, or else the file is left as it was.
cuts=0
for scene in $(seq 24); do
  cp long.txt cut.txt
  echo "cut $scene" | "$PROGRAM" --keep cut.txt > out
  if grep -q '^Without that scene, ' out; then
    cmp long.txt cut.txt
  else
    expect_text "Cut $scene: $(sed -n "${scene}p" scenes.txt)"
    sed "$((scene + 1))d" long.txt | cmp - cut.txt
    "$PROGRAM" --keep cut.txt < /dev/null > out
    cuts=$((cuts + 1))
  fi
done
[ "$cuts" -eq 13 ] || { echo "expected 13 scenes that can be cut, but got $cuts"; exit 1; }

# Rewording each of them gives all its words back.
cp long.txt stock.txt
seq 24 | sed 's/^/reword /' | "$PROGRAM" --keep stock.txt | sed -n 's/^Was [0-9]*: //p' | cmp scenes.txt -
{ echo 'night 7'; head -n 24 night.txt; } | cmp - stock.txt

echo 'back 1' | "$PROGRAM" --keep long.txt | sed -n 's/^Took back [0-9]*: //p' | cmp scenes.txt -
echo 'night 7' | cmp - long.txt

# Words of 10 MB are refused, whether they're typed or in the file.
{ printf 'stall: '; head -c 10000000 /dev/zero | tr '\0' x; echo; } > huge.txt
"$PROGRAM" < huge.txt > out
expect_text 'A scene takes up to 1,000 characters'
cat huge.txt >> long.txt
if "$PROGRAM" --keep long.txt < /dev/null > out 2>&1; then echo 'expected a refusal'; exit 1; fi
expect_text 'stokers: long.txt line 2: A scene takes up to 1,000 characters'
