#!/bin/sh
# Tests the output and exit codes of the built program, $PROGRAM. It runs in an empty folder.
set -e

# Runs a command, saves what it prints in the files out and err, and checks its exit code.
expect_exit() {
  expected_code=$1
  shift
  code=0
  "$@" > out 2> err || code=$?
  if [ "$code" != "$expected_code" ]; then
    echo "$*: expected exit code $expected_code, but got $code: $(cat err)"
    exit 1
  fi
}

expect_text() {
  grep -qF -- "$2" "$1" || { echo "expected '$2' in $1, but got: $(cat "$1")"; exit 1; }
}

mkdir scores
cp "$(dirname "$0")/../examples/hymn.musicxml" scores/plain.xml

cat > expected <<'END'
Voices: Soprano C4-A5, Alto G3-D5, Tenor C3-G4, Bass E2-D4
Sung order: 0-3, 1-2, 4-5

bar 1, beat 1, Tenor and Bass: parallel fifths, A3/D3 to G3/C3, coming from bar 3
bar 3, beat 1, Alto and Bass: parallel octaves, C4/C3 to D4/D3
bar 3, beat 1, Tenor and Bass: parallel fifths, G3/C3 to A3/D3
bar 4, beat 1, Tenor and Bass: parallel fifths, G3/C3 to A3/D3, coming from bar 2
bar 4, beat 1, Soprano: leap of a seventh, E4 to D5, coming from bar 2

5 faults.
END
expect_exit 1 "$PROGRAM" scores plain.xml
diff expected out

expect_exit 1 "$PROGRAM" scores plain.xml --range bass=A2-D4
expect_text out 'bar 2, beat 3, Bass: G2 is below the range A2-D4'
expect_exit 2 "$PROGRAM" scores plain.xml --range Bass=low
expect_text err 'expected something like'
expect_exit 2 "$PROGRAM" scores plain.xml --skip Organ
expect_text err 'no part called Organ'

grep 'parallel fifths' expected > intended.txt
expect_exit 1 "$PROGRAM" scores plain.xml --intended intended.txt
expect_text out '3 parallels dismissed as intended.'
expect_text out '2 faults.'
expect_exit 2 "$PROGRAM" scores plain.xml --intended absent.txt
expect_text err 'no such file'

# An octave higher, only the short lines still match.
sed 's/<octave>5/<octave>6/g; s/<octave>4/<octave>5/g; s/<octave>3/<octave>4/g; s/<octave>2/<octave>3/g' \
  scores/plain.xml > scores/higher.xml
sed -n 's/parallel fifths, [^,]*/parallel fifths/p' expected >> intended.txt
expect_exit 1 "$PROGRAM" scores higher.xml --intended intended.txt
expect_text out '3 parallels dismissed as intended.'
expect_text out 'bar 3, beat 1, Alto and Bass: parallel octaves, C5/C4 to D5/D4'
test "$(grep -c 'no parallel matches' out)" = 3

sed 's/<step>D<\/step><octave>5/<step>C<\/step><octave>5/' scores/plain.xml > scores/mended.xml
expect_exit 0 "$PROGRAM" scores mended.xml --skip Tenor/Bass
expect_exit 3 "$PROGRAM" scores mended.xml --skip Tenor/Bass --voices Soprano/Alto=Children
expect_text out "the range isn't known"

sed '0,/<note>/s//<direction><direction-type><words>As a prayer<\/words><\/direction-type><\/direction>&/' \
  scores/plain.xml > scores/words.xml
expect_exit 1 "$PROGRAM" scores words.xml
expect_text out 'sung: "As a prayer"'
expect_exit 1 "$PROGRAM" scores words.xml --harmless 'as a  prayer' --harmless Refrain
diff expected out

sed 's/<\/note>/<lyric><text>O<\/text><\/lyric><lyric><text>We<\/text><\/lyric>&/' \
  scores/mended.xml > scores/verses.xml
expect_exit 3 "$PROGRAM" scores verses.xml --skip Tenor/Bass
expect_text out 'bar 5, all voices: it has several verses and is sung once, so give --verses'
expect_exit 0 "$PROGRAM" scores verses.xml --skip Tenor/Bass --verses none
expect_exit 1 "$PROGRAM" scores verses.xml --verses 0-5
expect_text out 'Sung order: 0-3, 1-2, 4-5, 0-3, 1-2, 4-5'
for verses in 1-9 5-0 all ''; do
  expect_exit 2 "$PROGRAM" scores verses.xml --verses "$verses"
  expect_text err '--verses'
done

expect_exit 1 "$PROGRAM" scores plain.xml --unison 2:3-3:1=bass,Alto --unison 5-5=Tenor,Bass
expect_text out 'Unison: 2:3-3:1, Alto and Bass'
expect_text out 'bar 5, beat 1, Tenor and Bass: not in unison'
for unison in 1 1-9 5-0 1-2:5 1-2=Soprano,Mezzo 1-2=Bass ''; do
  expect_exit 2 "$PROGRAM" scores plain.xml --unison 1-2 --unison "$unison"
  expect_text err "--unison $unison:"
done

# A compressed score is read like a plain one.
python3 - <<'END'
import zipfile
with zipfile.ZipFile("scores/packed.mxl", "w", zipfile.ZIP_DEFLATED) as archive:
    archive.writestr("META-INF/container.xml",
                     '<container><rootfiles><rootfile full-path="s.xml"/></rootfiles></container>')
    archive.write("scores/plain.xml", "s.xml")
END
expect_exit 1 "$PROGRAM" scores packed.mxl
diff expected out

# The parser can't leave the score folder, by a path, a link or an entity.
cp scores/plain.xml outside.xml
ln -s ../outside.xml scores/link.xml
for name in ../outside.xml "$PWD/outside.xml" link.xml; do
  expect_exit 2 "$PROGRAM" scores "$name"
  expect_text err 'outside the score folder'
done
expect_exit 2 "$PROGRAM" scores ../outside.xml --intended outside.xml
expect_text err 'outside the score folder'
echo '<!DOCTYPE a [<!ENTITY e SYSTEM "../outside.xml">]><a>&e;</a>' > scores/entity.xml
expect_exit 2 "$PROGRAM" scores entity.xml
expect_text err 'undefined entity'

# Damaged and hostile files are refused.
python3 - <<'END'
def write(name, text):
    open("scores/" + name, "w").write(text)

write("deep.xml", "<a>" * 200_000 + "</a>" * 200_000)
write("wide.xml", "<a>" + "<b/>" * 1_000_000 + "</a>")
write("long.xml", "<a/>" + " " * 64_000_000)
entities = "".join(f'<!ENTITY e{n + 1} "{f"&e{n};" * 10}">' for n in range(10))
write("laughs.xml", f'<!DOCTYPE a [<!ENTITY e0 "ha">{entities}]><a>&e10;</a>')
write("cut.xml", "<score-partwise><part>")
write("cut.mxl", "PK and no more")
write("name.xml", open("scores/plain.xml").read().replace("Soprano/Alto", "Soprano " + "x" * 193))
END
refused() {
  expect_exit 2 "$PROGRAM" scores "$1"
  expect_text err "$2"
}
refused deep.xml 'more than 32 deep'
refused wide.xml 'over 1,000,000 elements'
refused long.xml '64 MB'
refused laughs.xml 'amplification'
refused cut.xml "isn't well-formed"
refused cut.mxl "isn't a usable .mxl"
refused name.xml 'more than 200 characters'
refused missing.xml 'no such file'
