// Shows what a post comes to with some corrections, whose first line is line 2 of their file.
import ./corrections
import ./report { Report }

pub fn corrected(source: Str, fixes: Str) -> Report {
  report.corrected("a.md", source, corrections.parse("post: a.md\n{fixes}").values()[0])
}

pub fn faults(source: Str, fixes: Str) -> List<Text> {
  _ = corrected(source, fixes) catch e {
    return e.faults.map(fault => "{fault.line.number}: {fault.reason}")
  }

  []
}
