// Saves someone's ticks as an ignore file, and explains what it does to each file.

import ignorefile { Decision, File }

const ticked: List<File> = [
  File { path: "README.md", fate: :kept },
  File { path: ".env", fate: :ignored },
  File { path: "build/app", fate: :ignored },
  File { path: "build/lib/util.a", fate: :ignored },
  File { path: "docs/guide.md", fate: :kept },
  File { path: "docs/[draft].md", fate: :ignored },
  File { path: "install.log", fate: :ignored },
  File { path: "src/main.c", fate: :kept },
  File { path: "src/make.log", fate: :ignored },
  File { path: "tests/expected.log", fate: :kept },
  File { path: "tests/run.log", fate: :ignored },
]

fn reason(decision: Decision) -> Text {
  number = decision.line_number else return "as no line matches it"
  folder = decision.excluded_folder else return "by line {number}"
  "by line {number}, which excludes {folder}"
}

fn main() {
  built = ignorefile.build(ticked, must_stay: ["# Secrets", ".env"])
  for line in built.lines { Console.print("{line.number}  {line.text}") }

  Console.print("")
  for decision in built.decisions {
    Console.print("{decision.path} is {decision.fate.name} {reason(decision)}")
  }
}
