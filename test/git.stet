// Checks that git itself gives each file the same fate, by the same line, on random trees. It
// checks the tests' model too.

import exec
import ignorefile { Decision, File }
import io
import random

import ../tests/model
import ../tests/samples { any_files, any_required }

const tree_count = 1000

// The paths don't have to exist, since git takes every name before a slash for a folder.
fn ask_git(folder: Path, files: [File]) -> List<(Bool, Int?)> {
  run = exec.run(
    "git -c core.excludesFile= -c core.ignoreCase=false check-ignore --no-index -vnz --stdin",
    exec.Start { folder, input_permit: exec.any_input() },
    input: files.map(file => "{file.path}\0").join("").bytes,
  )

  // It exits with 1 if no line matches any path.
  if run.code() > 1 { panic("git failed: {run.error.utf8_lossy()}") }

  // Each path gets four fields: the ignore file, the line's number, its pattern and the path.
  output = run.unchecked_output.utf8_lossy()
  fields = output.split(0).list()
  List.filled_by(fields.size / 4, at => {
    line_number = fields[4 * at + 1].to_int()
    (line_number is not none and not fields[4 * at + 2].starts_with("!"), line_number)
  })
}

fn as_git_reports(decision: Decision) -> (Bool, Int?) {
  (decision.fate == :ignored, decision.line_number)
}

fn main() -> u8 {
  io.with_temp_folder(folder => {
    _ = exec.output("git init --quiet --template=", exec.Start { folder })
    for seed in 0..tree_count {
      var rng = random.new(seed)
      files = any_files(edit rng)
      built = ignorefile.build(files, any_required(edit rng))
      io.save("{folder}/.gitignore", built.text, durable: false)
      if ask_git(folder, files) != built.decisions.map(as_git_reports)
          or model.decisions(built.text, files) != built.decisions {
        Log.line("git or the model disagrees about the tree with seed {seed}, for {built.text}")
        return 1
      }
    }

    0
  })
}
