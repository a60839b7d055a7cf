#!/bin/sh
# Tests the output and exit codes of the built program, $PROGRAM. It runs in an empty folder.
set -e

# Runs a command, saves what it prints in the files out and err, and checks its exit code.
expect_exit() {
  expected_code=$1
  shift
  code=0
  "$@" > out 2> err || code=$?
  if [ "$code" != "$expected_code" ]; then
    echo "$*: expected exit code $expected_code, but got $code: $(cat err)"
    exit 1
  fi
}

expect_text() {
  grep -qF -- "$2" "$1" || { echo "expected '$2' in $1, but got: $(cat "$1")"; exit 1; }
}

mkdir scores
echo '<score-partwise/>' > scores/plain.xml

# A compressed score is read like a plain one.
python3 - <<'END'
import zipfile
with zipfile.ZipFile("scores/packed.mxl", "w", zipfile.ZIP_DEFLATED) as archive:
    archive.writestr("META-INF/container.xml",
                     '<container><rootfiles><rootfile full-path="s.xml"/></rootfiles></container>')
    archive.write("scores/plain.xml", "s.xml")
END
expect_exit 0 "$PROGRAM" scores plain.xml
mv out expected
expect_exit 0 "$PROGRAM" scores packed.mxl
diff expected out

# The parser can't leave the score folder, by a path, a link or an entity.
cp scores/plain.xml outside.xml
ln -s ../outside.xml scores/link.xml
for name in ../outside.xml "$PWD/outside.xml" link.xml; do
  expect_exit 2 "$PROGRAM" scores "$name"
  expect_text err 'outside the score folder'
done
echo '<!DOCTYPE a [<!ENTITY e SYSTEM "../outside.xml">]><a>&e;</a>' > scores/entity.xml
expect_exit 2 "$PROGRAM" scores entity.xml
expect_text err 'undefined entity'

# Damaged and hostile files are refused.
python3 - <<'END'
def write(name, text):
    open("scores/" + name, "w").write(text)

write("deep.xml", "<a>" * 200_000 + "</a>" * 200_000)
write("wide.xml", "<a>" + "<b/>" * 1_000_000 + "</a>")
write("long.xml", "<a/>" + " " * 64_000_000)
entities = "".join(f'<!ENTITY e{n + 1} "{f"&e{n};" * 10}">' for n in range(10))
write("laughs.xml", f'<!DOCTYPE a [<!ENTITY e0 "ha">{entities}]><a>&e10;</a>')
write("cut.xml", "<score-partwise><part>")
write("cut.mxl", "PK and no more")
END
refused() {
  expect_exit 2 "$PROGRAM" scores "$1"
  expect_text err "$2"
}
refused deep.xml 'more than 32 deep'
refused wide.xml 'over 1,000,000 elements'
refused long.xml '64 MB'
refused laughs.xml 'amplification'
refused cut.xml "isn't well-formed"
refused cut.mxl "isn't a usable .mxl"
refused missing.xml 'no such file'
