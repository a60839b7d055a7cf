// Dismisses the parallels that the arranger meant. She copies their lines from the report into a
// file. A whole line names the place and the notes, so it stops applying if she changes either. A
// short line leaves the notes off, so it still applies in another key.
import ./finding { Finding }
import ./report
import ./review { Review }
import ./score

pub fn dismiss(edit review: Review, file: Str) {
  // Dismissing can't hide a fault of another kind, or a passage that's unchecked.
  claim every found in old review.findings {
    if found.kind is not :parallel { review.findings.has(found) }
  }

  claim review.gaps == old review.gaps

  // A parallel goes if its own line is in the file, whole or short, and otherwise it stays.
  claim every found in old review.findings {
    if found.kind is :parallel
        and report.line(old review, found) returns line
        and report.short_line(old review, found) returns short_line
        and entries(file) returns lines {
      review.findings.has(found) == not (lines.has(line) or lines.has(short_line))
    }
  }

  // Nothing else changes, and the report counts what went.
  claim every found in review.findings { (old review.findings).has(found) }
  claim review.findings.size + review.dismissed == (old review.findings).size
  claim identical(review, Review {
    ..old review,
    findings: review.findings,
    dismissed: review.dismissed,
    stale_dismissals: review.stale_dismissals,
  })

  listed = Set.of(entries(file))
  var kept = List<Finding>(), used = Set<Text>()
  for found in review.findings {
    if found.kind is :parallel {
      line = report.line(review, found)
      short_line = report.short_line(review, found)
      if listed.has(line) or listed.has(short_line) {
        used.extend([line, short_line])
        continue
      }
    }

    kept.push(found)
  }

  review.dismissed = review.findings.size - kept.size
  review.stale_dismissals = listed.keys().filter(entry => not used.has(entry))
  review.findings = kept
}

// A # starts a comment only at the start of a line, since it's also the sharp sign.
pub fn entries(file: Str) -> List<Text> {
  lines = file.trim_prefix("\u{feff}").lines().map(line => score.tidy(line))
  lines.filter(line => not line.is_empty() and not line.starts_with("#"))
}
