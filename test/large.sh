#!/bin/sh
# Runs the built program on scores that are close to the limit of a million elements.
set -e

python3 - <<'END'
HEAD = ("<attributes><divisions>1</divisions>"
        "<time><beats>4</beats><beat-type>4</beat-type></time></attributes>")

def note(step, octave, extra=""):
    return (f"<note><pitch><step>{step}</step><octave>{octave}</octave></pitch>"
            f"<duration>1</duration>{extra}</note>")

def write(name, parts):
    with open(name, "w") as file:
        file.write("<score-partwise>")
        for voice, bars in parts:
            file.write(f'<part id="{voice}">')
            for at, bar in enumerate(bars):
                file.write(f"<measure>{HEAD if at == 0 else ''}{bar}</measure>")
            file.write("</part>")
        file.write("</score-partwise>")

# All six pairs of voices move in octaves or unisons, twice in each bar but the first.
write("long.xml", [(voice, [note("C", octave) * 2 + note("D", octave) * 2] * 10_000)
                   for voice, octave in [("S", 5), ("A", 4), ("T", 4), ("B", 3)]])

# After its first bar, each shared staff has single notes.
BACKUP = "<backup><duration>4</duration></backup>"
DIVIDED = note("C", 4) * 4 + BACKUP + note("C", 4, "<voice>2</voice>") * 4
write("short.xml", [("SA", [DIVIDED] + [note("C", 4) * 2 + note("D", 4) * 2] * 9_999)] * 4)

# The second voice stops a beat early in every bar.
STOPPED = note("C", 4) * 4 + BACKUP + note("C", 4, "<voice>2</voice>") * 3
write("stopped.xml", [("SA", [STOPPED] * 10_000)] * 2)
write("layers.xml", [("S", ["".join(note("C", 5, f"<voice>{n}</voice>") for n in range(160_000))])])

def words(text):
    return f"<direction><direction-type><words>{text}</words></direction-type></direction>"

LYRICS = "<lyric><text>O</text></lyric>" * 2
write("words.xml", [("S", ["".join(words(f"word {n}") for n in range(300_000)) + note("C", 5) * 4])])
write("verses.xml", [("S", [words("Prayerfully") + note("C", 5, LYRICS) * 4] * 10_000)])

# Each chord's two notes have a verse each, and every other chord takes over a tie.
def tied(kind, verse):
    return f'<tie type="{kind}"/><lyric number="{verse}"><text>O</text></lyric>'

CHORDS = (note("G", 4, tied("start", 1)) + note("D", 5, "<chord/>" + tied("start", 2))
          + note("E", 4, tied("stop", 1)) + note("G", 4, "<chord/>" + tied("stop", 2)))
SPLIT = CHORDS + words("D.C.") + words("al Fine") + '<barline location="middle"/>' + CHORDS
write("ties.xml", [("SA", [SPLIT] * 10_000)])
END

code=0
"$PROGRAM" . long.xml > out || code=$?
test "$code" = 1
test "$(tail -n 1 out)" = '119,994 faults.'

cut -d , -f 1-3 out | grep parallel > intended.txt
"$PROGRAM" . long.xml --intended intended.txt > out
grep -q '^119,994 parallels dismissed' out

"$PROGRAM" . long.xml --unison 1-10000 > out
"$PROGRAM" . short.xml --unison 1:4-10000:4 > out
"$PROGRAM" . stopped.xml --unison 1:4-10000 > out

code=0
"$PROGRAM" . layers.xml > out || code=$?
test "$code" = 3
grep -q 'more than two voices at once' out

code=0
"$PROGRAM" . words.xml --harmless 'word 7' > out || code=$?
test "$code" = 3
test "$(grep -c '"word [0-9]*"$' out)" = 299999

"$PROGRAM" . verses.xml --harmless prayerfully --verses 1-10000 > out
grep -q '^Sung order: 1-10000, 1-10000$' out

code=0
"$PROGRAM" . ties.xml > out || code=$?
test "$code" = 3
grep -q 'bars 1-10000, all voices: a tie passes from one voice to the other' out
grep -q 'bars 1-10000, all voices: .* followed: "D.C. al Fine"' out
grep -q 'bar 10000, all voices: it has several verses' out
