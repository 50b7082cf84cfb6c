// Asks the git on the PATH what becomes of some files.

import exec
import ignorefile { Decision, Fate }

pub data Answer { fate: Fate, line_number: Int? }

pub fn Answer.of(decision: Decision) -> Answer {
  Answer { fate: decision.fate, line_number: decision.line_number }
}

pub fn init(folder: Path) {
  _ = exec.output("git init --quiet --template=", exec.Start { folder })
}

// The paths don't have to exist, since git takes every name before a slash for a folder.
pub fn ask(folder: Path, paths: [Text]) -> List<Answer> {
  run = exec.run(
    "git -c core.excludesFile= -c core.ignoreCase=false check-ignore --no-index -vnz --stdin",
    exec.Start { folder, input_permit: exec.any_input() },
    input: paths.map(path => "{path}\0").join("").bytes,
  )

  // It exits with 1 if no line matches any path.
  if run.code() > 1 { panic("git failed: {run.error.utf8_lossy()}") }

  // Each path gets four fields: the ignore file, the line's number, its pattern and the path.
  output = run.unchecked_output.utf8_lossy()
  fields = output.split(0).list()
  List.filled_by(fields.size / 4, at => {
    line_number = fields[4 * at + 1].to_int()
    is_ignored = line_number is not none and not fields[4 * at + 2].starts_with("!")
    Answer { fate: if is_ignored { :ignored } else { :kept }, line_number }
  })
}
