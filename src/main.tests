// Tests of the command line itself. Those of each command are beside it, in src/commands/.

import random
import server/scenarios { read_file_bytes, run_command, write_file }
import ./harness { steady, refusal, with_tool }

// An option's comment is only its help if its record says `is cli.Cli` in its own module.
test "each command's help describes its options" with scenarios {
  command = each("knit", "show", "recolor")
  with_tool(() => {
    result = run_command("{command} --help")
    expect result.exit_code == 0
    expect result.stdout.contains("--preview PATH  where to write a PNG of the knitted fabric")
  })
}

test "a second --from, --to or --yarns is refused, and nothing is written" with scenarios {
  (command, option) = each(
    ("recolor p.knit --from Fern --to Olive --from Navy --to Claret", "--from"),
    ("recolor p.knit --from Fern --to Olive --to Olive", "--to"),
    ("knit art.png --yarns wool.txt --yarns cotton.txt", "--yarns"),
  )

  with_tool(() => {
    write_file("p.knit", steady())
    write_file("wool.txt", "#000000 Black\n#ffffff White\n")
    write_file("cotton.txt", "#ff0000 Red\n#0000ff Blue\n")
    expect run_command("{command} --out q.knit") == refusal("{option} can only be given once")
    expect read_file_bytes("q.knit") is none
  })
}

// Gives each option up to three times, joined to its value or not, in any order.
test "a run either names a repeated --from, --to or --yarns, or does as if nothing was repeated" (
  seed: u64,
) with scenarios {
  var rng = random.new(seed)
  (command, source, options) = [
    ("recolor", "p.knit", "--from=Fern --to=Olive --out=q.knit --preview=q.png"),
    ("knit", "art.png", "--yarns=stock --width=3 --carriers=2 --out=q.knit"),
  ][rng.below(2)]

  var words: List<Text> = [source], repeated = List<Text>()
  for option in options.words() {
    times = [1, 1, 2, 3][rng.below(4)]
    if times > 1 { repeated.push(option.cut('=').0) }
    for _ in 0..times { words.push(option.replace("=", ["=", " "][rng.below(2)])) }
  }

  rng.shuffle(edit words)
  line = "{command} {words.join(" ")}"
  with_tool(() => {
    write_file("p.knit", steady())
    if repeated.first() is some(option) and ["--from", "--to", "--yarns"].has(option) {
      // The file is missing, so reading it first would give a different message.
      for given in [line, line.replace(source, "missing")] {
        expect run_command(given) == refusal("{option} can only be given once")
      }

      expect read_file_bytes("q.knit") is none and read_file_bytes("q.png") is none
    } else {
      result = run_command(line)
      expect result.exit_code == 0 and result == run_command("{command} {source} {options}")
    }
  })
}

test "a yarn or a file may have an option's name" with scenarios {
  with_tool(() => {
    write_file("odd", "#000000 --from\n#ffffff --to\n")
    expect run_command("knit art.png --yarns odd --width 3 --out=--from").exit_code == 0
    expect run_command("recolor --from=--from --to=--to -o q.knit -- --from").exit_code == 0
  })
}
