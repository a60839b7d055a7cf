// partcheck FOLDER SCORE
import cli
import grants
import io
import system
import ./intended
import ./passage { PassageError }
import ./pitch { Range }
import ./report
import ./review { NoSuchVoice, OwnRange, Review, Settings }
import ./score { Casting, ScoreError }
import ./tree { TreeError }
import ./verses { VersesError }
import ./words { Harmless }

// Checks the voices of a choral score. Exits with 0 if all is well, 1 if there are faults, 3 if
// there are none but something is unchecked, and 2 if the score can't be read.
data Options {
  folder: cli.File,      // the score folder, which is all that the XML parser can read
  score: Text,           // the name of a .musicxml, .xml or .mxl file in it
  intended: cli.File?,   // the report's lines for parallels that are meant, with or without notes
  ranges: List<Text>,    // what a voice or a section can sing, as in Alto=F3-E5
  voices: List<Text>,    // who sings a part, as in Choir=SATB
  skip: List<Text>,      // a part that isn't sung
  harmless: List<Text>,  // a whole wording that leaves the notes and their order alone
  verses: Text?,         // the bars that are sung again for each verse, as in 1-16, or none
  unisons: List<Text>,   // where voices sing one tune, as in 1-8 or 4:4.5-12:3=Soprano,Tenor
}

Options is cli.Cli {
  folder as "FOLDER",
  score as "SCORE",
  ranges as "--range VOICE=LOW-HIGH",
  voices as "--voices PART=VOICES",
  skip as "--skip PART",
  harmless as "--harmless WORDS",
  verses as "--verses FIRST-LAST",
  unisons as "--unison FIRST-LAST"
}

type Failure { message: Text }

fn read_range(text: Str) -> OwnRange? {
  (voice, range) = text.cut_last('=')
  OwnRange { voice, range: try Range.parse(try range) }
}

fn read_settings(options: Options) -> Settings {
  var settings = Settings {
    harmless: Harmless.of(options.harmless),
    verses: options.verses,
    unisons: options.unisons,
  }

  for text in options.ranges {
    range = read_range(text)
      else fail Failure { message: "--range {text}: expected something like Alto=F3-E5" }
    settings.ranges.push(range)
  }

  for text in options.voices {
    (part, voices) = text.cut_last('=')
    if (voices else "").is_blank() {
      fail Failure { message: "--voices {text}: expected something like Choir=SATB" }
    }

    settings.castings.push(Casting { part, voices })
  }

  for part in options.skip { settings.castings.push(Casting { part, voices: none }) }
  settings
}

fn run(options: Options) -> u8 {
  // What's printed is the report of the whole review, less only the parallels that she dismissed.
  claim if succeeds {
    any report.text(shown) returned text {
      io.printed() == text.bytes and (result == 0) == (shown.verdict() is :clean)
    }
  }

  claim before report.text(shown) {
    any review.of(_, _) returned whole {
      identical(shown, Review {
        ..whole,
        findings: shown.findings,
        dismissed: shown.dismissed,
        stale_dismissals: shown.stale_dismissals,
      })
        and (every found in shown.findings { whole.findings.has(found) })
        and every found in whole.findings {
          shown.findings.has(found)
            or (found.kind is :parallel and any io.read_text(_, _) returned listed {
              if report.line(whole, found) returns line
                  and report.short_line(whole, found) returns short_line
                  and intended.entries(listed) returns lines {
                lines.has(line) or lines.has(short_line)
              }
            })
        }
    }
  }

  // A score passes only if every bar of every voice was checked.
  claim if succeeds and result == 0 {
    any review.of(_, _) returned whole { whole.is_complete() }
  }

  settings = read_settings(options)
  var checked = review.of(
    tree.load(grants.readable(options.folder.path()), options.score),
    settings,
  ) catch e {
    reason = match e {
      TreeError(error) => error.message()
      ScoreError(error) => error.message()
      NoSuchVoice(voice) => "it has no voice called {voice.name}"
      VersesError(error) => "--verses: {error.message}"
      PassageError(error) => "--unison {error.text}: {error.message()}"
    }

    fail Failure { message: "{options.score}: {reason}" }
  }

  if options.intended is some(file) {
    listed = io.read_text(file.path()) catch e { fail Failure { message: "{e.unquoted()}" } }
    intended.dismiss(edit checked, listed)
  }

  io.write_stdout(report.text(checked)) catch e {
    fail Failure { message: "the report is incomplete: {e}" }
  }

  checked.verdict().exit_code
}

fn main() -> u8 {
  options = cli.read<Options>("partcheck") catch e { return cli.report(e) }
  run(options) catch failure {
    io.report(2, "partcheck: {system.unquoted_line(failure.message)}")
  }
}
