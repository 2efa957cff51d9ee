#!/bin/sh
# Plays the built program, $PROGRAM, in an empty folder.
set -eu

expect_text() {
  grep -qF -- "$1" out || { echo "expected '$1', but got:"; cat out; exit 1; }
}

# Neither a 10 MB line nor bytes that aren't text stop the game.
{ head -c 10000000 /dev/zero | tr '\0' x; printf '\n\377\376\r\ntheft vera\r\n'; } | "$PROGRAM" > out
expect_text "Raised #1 Who stole Vera's sapphire?"

# Input that can't be read, which here is a folder, ends the game with 1 and no account.
status=0
"$PROGRAM" < . > out 2>&1 || status=$?
[ "$status" -eq 1 ] || { echo "expected exit code 1, but got $status"; exit 1; }
expect_text 'stokers: '
if grep -qF 'Loose ends' out; then echo 'expected no account'; exit 1; fi

# A whole night. The last line comes after dawn, and isn't read.
"$PROGRAM" --seed 7 > out <<'NIGHT'
theft vera
vow rook nell
love jude vera
clue rook
peril nell
arrest moss vera
rescue rook nell
wed jude vera
disguise jude
death moss
love rook nell
betray vera rook
clue nell
unmask rook jude
spurn nell rook
revenge rook vera
vow jude vera
theft nell
rescue jude vera
peril rook
clue jude
theft jude
death rook
arrest vera jude
escape vera
NIGHT
expect_text '== DAWN'
cat > expected <<'ENDS'
#11 Who stole Nell's spyglass?
#14 Will Vera escape hanging for Jude's fiddle?
ENDS
sed '1,/^== Loose ends/d' out | diff expected -

# Each scene is printed before the next line is typed.
mkfifo keys
"$PROGRAM" < keys > out &
exec 3> keys
echo 'peril nell' >&3
for _ in $(seq 100); do
  if grep -qF 'scene 2 of 24' out; then break; fi
  sleep 0.1
done
expect_text 'scene 2 of 24'
exec 3>&-
wait $!
