// Translates long lists, as a built program, and prints how long each took.

import pathmap { Answer, ClashKind, PathMap, Rule }
import ./support/timing { timed }

fn answers_for(
  title: Str,
  paths: [Text],
  existing: [Text] = [],
  limit: Duration? = none,
) -> List<Answer> {
  map = PathMap([Rule { left: "in/", right: `D:\out\` }], right: :windows)
  answers = timed(title, () => map.translate_all(paths, :to_right, existing), limit)
  if answers.size != paths.size { panic("got {answers.size} answers") }
  answers
}

fn check_accepted(answers: [Answer]) {
  for answer in answers {
    if answer is not :accepted(_) { panic("{answer}") }
  }
}

fn check_clashes(answers: [Answer], kind: ClashKind) {
  for answer in answers {
    if not (answer is :clash(clash) and clash.kind == kind) { panic("{answer}") }
  }
}

// One name in all 65,536 mixes of upper and lower case.
fn every_spelling() -> List<Text> {
  var paths: List<Text> = ["in/"]
  for letter in "abcdefghijklmnop".bytes {
    paths = paths.flat_map(path => ["{path}{Char(letter)}", "{path}{Char(letter.upper_ascii())}"])
  }

  paths
}

fn main() {
  spellings = every_spelling()
  deep = "/d".repeat(50_000)
  answers = answers_for("every spelling of a file", spellings + ["in" + deep], limit: 10s)
  check_clashes(answers[..spellings.size], :same_place)
  check_accepted(answers[spellings.size..])

  // The next two lists' clashes nearly all name the deep path.
  in_folders = List.filled_by(spellings.size, at => "{spellings[at]}/{at}")
  first: List<Text> = [spellings[0] + deep]
  check_clashes(answers_for("every spelling of a folder", first + in_folders), :respelled_folder)
  repeated = List.filled(spellings.size, spellings[0])
  check_clashes(answers_for("a file above a deep path", repeated + first), :file_and_folder)

  ordinary = List.filled_by(1_000_000, n => {
    "in/usr/share/package{n / 1000}/src/Module{n / 10 % 100}/source_file{n}.c"
  })

  check_accepted(answers_for("a million paths", ordinary))
  copies = ordinary[..100_000].map(path => path.replace("in/", "d:/OUT/"))
  check_accepted(answers_for("100,000 paths over their own copies", ordinary[..100_000], copies))
}
