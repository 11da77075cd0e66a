import server/scenarios { CommandResult, read_file_bytes, run_command, write_file }
import ../color { Rgb }
import ../harness { artwork, knit_small, refusal, saved, short_report, small_summary, with_tool }
import ../packing
import ../png
import ../preview
import ../samples { picture_of }

test "knit writes a program, and reports its counts" with scenarios {
  with_tool(() => {
    expect run_command("{knit_small} --swap-cost 5 -o out")
      == CommandResult { stdout: small_summary + "error              0\ncost              15\n" }

    program = packing.decode(saved("out")) catch _ { panic("the program is damaged") }
    expect program.rows.map(row => row.yarns()) == [[0, 1, 0], [0, 2, 2], [4, 4, 1]]
  })
}

test "the preview is drawn from the saved program" with scenarios {
  with_tool(() => {
    expect run_command("{knit_small} -o out --preview out.png").exit_code == 0
    program = packing.decode(saved("out")) catch _ { panic("the program is damaged") }
    expect saved("out.png") == png.encode(preview.draw(program))
  })
}

// Knits stripes that are Black, Black, Black, White, White, Red and Black from the
// bottom up, and returns the report's lines from the carriers on.
fn knit_stripes(options: Str) -> Text {
  write_file("four", "#000000 Black\n#ffffff White\n#ff0000 Red\n#0000ff Blue\n")
  lines = ["#000000", "#ff0000", "#ffffff", "#ffffff", "#000000", "#000000", "#000000"]
  pixels = lines.flat_map(line => List.filled(4, Rgb.parse(line) else panic("it's a color")))
  write_file("stripes.png", png.encode(picture_of(4, pixels)))
  short_report("knit stripes.png --yarns four -o out --width 4 --stitch 1:1 {options}", 4, 7)
}

fn loading_sheet() -> Text {
  (_, some(sheet)) = run_command("show out").stdout.cut_text("\n\n") else panic("it's shown")
  sheet
}

test "a kept yarn holds a carrier, even if no stitch uses it" with scenarios {
  with_tool(() => {
    expect knit_stripes("--carriers 2 --keep Blue")
      == "carriers 2, swaps 3, yarns 4, stitches 28, 16 #000000 Black, 8 #ffffff White, "
        + "4 #ff0000 Red, error 0, cost 30000"
  })
}

test "a limit on swaps is kept, by the yarn that does best over the rows that are left"
    with scenarios {
  with_tool(() => {
    expect knit_stripes("--carriers 1 --max-swaps 1")
      == "carriers 1, swaps 1, yarns 2, stitches 28, 12 #000000 Black, 16 #ffffff White, "
        + "error 109992, cost 119992"
  })
}

test "with fewer yarns allowed than carriers, fewer carriers are used" with scenarios {
  with_tool(() => {
    expect knit_stripes("--carriers 4 --max-yarns 2")
      == "carriers 2, swaps 0, yarns 2, stitches 28, 16 #000000 Black, 12 #ffffff White, "
        + "error 31592, cost 31592"
    program = packing.decode(saved("out")) catch _ { panic("the program is damaged") }
    expect program.setup.stock.size == 4
  })
}

test "the three limits work together" with scenarios {
  with_tool(() => {
    expect knit_stripes("--carriers 2 --keep Blue --max-yarns 3 --max-swaps 1")
      == "carriers 2, swaps 1, yarns 3, stitches 28, 12 #000000 Black, 12 #ffffff White, "
        + "4 #0000ff Blue, error 78068, cost 88068"
    expect loading_sheet()
      == "thread carrier 1: Blue\nthread carrier 2: Black\nrow 4, carrier 2: Black -> White\n"
    program = packing.decode(saved("out")) catch _ { panic("the program is damaged") }
    expect program.rows[6].yarns() == [3, 3, 3, 3]
  })
}

test "a limit that's out of range is refused by name, before the artwork is read" with scenarios {
  (option, number) =
    each(("--max-swaps", -1), ("--max-swaps", 1001), ("--max-yarns", 0), ("--max-yarns", 65_536))
  with_tool(() => {
    result = run_command("knit missing.png --yarns stock -o out {option} {number}")
    expect result.exit_code == 2 and result.stdout == "" and result.stderr.contains(option)
    expect read_file_bytes("out") is none
  })
}

test "kept yarns take the first carriers, in the order given" with scenarios {
  with_tool(() => {
    _ = knit_stripes("--keep Red --keep Blue --keep White")
    expect loading_sheet()
      == "thread carrier 1: Red\nthread carrier 2: Blue\nthread carrier 3: White\n"
        + "thread carrier 4: Black\n"
  })
}

test "a kept yarn wins its stitches from another of its color" with scenarios {
  (options, name) = each(
    ("--keep 'Red cotton'", "Red cotton"),
    ("", "Red wool"),
    ("--keep 'Red cotton' --keep 'Red wool'", "Red wool"),
  )

  with_tool(() => {
    write_file("reds", "#ff0000 Red wool\n#ff0000 Red cotton\n#ffffff White\n#000000 Black\n")
    write_file("red.png", png.encode(picture_of(4, List.filled(16, Rgb {
      red: 255,
      green: 0,
      blue: 0,
    }))))

    result = run_command("knit red.png --yarns reds --width 4 --stitch 1:1 -o out {options}")
    expect result.exit_code == 0 and result.stdout.contains(" 16  #ff0000 {name}\n")
  })
}

// The artwork is missing, so reading it first would give a different message.
test "yarns that can't be kept are refused before the artwork is read" with scenarios {
  three = "--keep Red --keep Blue --keep Black"
  (options, message) = each(
    ("--keep Black --keep blue", "stock: --keep names blue, which isn't in this stock"),
    ("--keep Red --keep Red", "--keep names Red twice"),
    ("--carriers 2 --max-yarns 3 {three}", "3 yarns are kept, but --carriers is 2"),
    ("--carriers 3 --max-yarns 2 {three}", "3 yarns are kept, but --max-yarns is 2"),
    ("--carriers 2 --max-yarns 1 {three}", "3 yarns are kept, but --carriers is 2"),
  )

  with_tool(() => {
    expect run_command("knit missing.png --yarns stock -o out {options}") == refusal(message)
    expect read_file_bytes("out") is none
  })
}

test "bad input is refused, and nothing is written" with scenarios {
  with_tool(() => {
    write_file("typo", "#000000 Black\n#fff White\n")
    expect run_command("knit x --yarns stock -o out") == refusal("x: no such file or folder")
    expect run_command("knit no/x --yarns stock -o out") == refusal("no/x: no such file or folder")
    expect run_command("knit stock --yarns stock -o out") == refusal("stock: this isn't a PNG file")
    expect run_command("knit art.png --yarns art.png -o out")
      == refusal("art.png: this isn't UTF-8 text")
    expect run_command("knit art.png --yarns typo -o out")
      == refusal("typo: line 2: expected a color and a name, as in `#b3202c Holly red`")
    expect run_command("knit art.png --yarns stock -o out --width 32768 --stitch 2:1")
      == refusal("art.png: this needs 65536 rows, and a program holds 65535")

    for option in [
      "width 0", "width 65536", "carriers 0", "carriers 9", "swap-cost 0", "stitch 4", "stitch 0:1",
      "stitch 1:256",
    ] {
      expect run_command("knit art.png --yarns stock -o out --{option}").exit_code == 2
    }

    expect read_file_bytes("out") is none
  })
}

test "a repeated name in the stock is refused by its line, whatever the spacing" with scenarios {
  with_tool(() => {
    write_file("yarns.txt", "#1B2447 Navy\r\n\r\n#1b2447 navy\r\n  #2f6b3a  Navy \r\n")
    expect run_command("knit missing.png --yarns yarns.txt --out p.knit")
      == refusal("yarns.txt: line 4: an earlier yarn has the same name")
  })
}

// It has no pixels, so reading them first would give a different message.
test "artwork that needs too many rows is refused before its pixels are read" with scenarios {
  with_tool(() => {
    write_file("tall.png", png.file_of(1000, 1_000_000, []))
    expect run_command("knit tall.png --yarns stock -o out")
      == refusal("tall.png: this needs 266667 rows, and a program holds 65535")
  })
}
