// Checks that git itself gives each file the same fate, by the same line, on random trees. It
// checks the tests' model too, and that git keeps and ignores the later files that it should.

import ignorefile { File }
import io
import random

import ../tests/model
import ../tests/promise { promise_for, promised_fate }
import ../tests/real_git { Answer }
import ../tests/samples {
  any_files, any_required, any_settings, contradicted_required, later_paths,
}

const tree_count = 1000

fn keeps_later_files_out(folder: Path, edit rng: random.Rng, files: [File]) -> Bool {
  patterns = contradicted_required(edit rng, files)
  required = patterns.map(pattern => pattern[..])
  io.save("{folder}/.gitignore", ignorefile.build(files, required).text, durable: false)
  later = later_paths(edit rng, files, 60)
  promised = later.filter(path => promise_for(path, required, files) == :stays_out)
  real_git.ask(folder, promised).count(answer => answer.fate == :ignored) == promised.size
}

fn follows_settings(folder: Path, edit rng: random.Rng, files: [File]) -> Bool {
  patterns = contradicted_required(edit rng, files)
  required = patterns.map(pattern => pattern[..])
  settings = any_settings(edit rng, files)
  built = ignorefile.build_with_settings(files, settings, required)
  io.save("{folder}/.gitignore", built.text, durable: false)
  later = later_paths(edit rng, files, 60, settings).filter_map(path => {
    File { path, fate: try promised_fate(path, settings, required, files) }
  })

  answers = real_git.ask(folder, (files + later).map(file => file.path))
  answers.map(answer => answer.fate) == (files + later).map(file => file.fate)
    and answers[..files.size] == built.decisions.map(Answer.of)
}

fn main() -> u8 {
  io.with_temp_folder(folder => {
    real_git.init(folder)
    for seed in 0..tree_count {
      var rng = random.new(seed)
      files = any_files(edit rng)
      patterns = any_required(edit rng)
      required = patterns.map(pattern => pattern[..])
      for with_comments in [false, true] {
        built = ignorefile.build(files, required, with_comments)
        io.save("{folder}/.gitignore", built.text, durable: false)
        if real_git.ask(folder, files.map(file => file.path)) != built.decisions.map(Answer.of)
            or model.decisions(built.text, files) != built.decisions {
          Log.line("git or the model disagrees about the tree with seed {seed}, for {built.text}")
          return 1
        }
      }

      if not keeps_later_files_out(folder, edit rng, files) {
        Log.line("git lets in a later file for the tree with seed {seed}")
        return 1
      }

      if not follows_settings(folder, edit rng, files) {
        Log.line("git doesn't follow the settings for the tree with seed {seed}")
        return 1
      }
    }

    0
  })
}
