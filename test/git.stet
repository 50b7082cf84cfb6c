// Checks that git itself gives each file the same fate, by the same line, on random trees. It
// checks the tests' model too.

import ignorefile
import io
import random

import ../tests/model
import ../tests/real_git { Answer }
import ../tests/samples { any_files, any_required }

const tree_count = 1000

fn main() -> u8 {
  io.with_temp_folder(folder => {
    real_git.init(folder)
    for seed in 0..tree_count {
      var rng = random.new(seed)
      files = any_files(edit rng)
      built = ignorefile.build(files, any_required(edit rng))
      io.save("{folder}/.gitignore", built.text, durable: false)
      if real_git.ask(folder, files.map(file => file.path)) != built.decisions.map(Answer.of)
          or model.decisions(built.text, files) != built.decisions {
        Log.line("git or the model disagrees about the tree with seed {seed}, for {built.text}")
        return 1
      }
    }

    0
  })
}
