import decimal
import server/scenarios { CommandResult, run_command, write_file }
import ./drawings { Drawing }
import ./samples { demo_space, demo_space_json }

const demo_drawing: Str = embed "../demo/coasters.json"
const demo_receipt: Str = embed "../demo/coasters.txt"

fn with_demo(scene: fn()) {
  scenarios.run(
    main,
    autostart: false,
    files: [("space", demo_space_json), ("coasters", demo_drawing)],
    scene,
  )
}

fn failure(exit_code: u8, message: Str) -> CommandResult {
  CommandResult { exit_code, stderr: "laser-quote: {message}\n" }
}

test "the demo prints an itemized quote" with scenarios {
  with_demo(() => {
    expect run_command("space coasters plywood-3mm --free-minutes 2")
      == CommandResult { stdout: demo_receipt }
  })
}

test "--json prints the library's quote" with scenarios {
  expected = laser.quote(demo_space(), json.decode<Drawing>(demo_drawing), "acrylic-6mm")
  with_demo(() => {
    expect json.try_decode<laser.Quote>(run_command("space coasters acrylic-6mm --json").stdout)
      == expected
  })
}

test "a job that gets no quote exits with 1" with scenarios {
  with_demo(() => {
    write_file(
      "disc",
      `{"cut": [{"setting": "through", "arcs": [{"center": [0, 0], "radius": 200.25}]}]}`,
    )
    expect run_command("space coasters pvc")
      == failure(1, `no quote: "pvc" isn't an approved material`)
    expect run_command("space disc plywood-3mm")
      == failure(1, "no quote: the drawing is 400.5 x 400.5 mm, but the bed is 600 x 400 mm")
  })
}

test "each refusal says why" with scenarios {
  (drawing, reason) = each(
    (
      `{"cut": [{"setting": "through", "arcs": [{"center": [0, 0], "radius": 175}]}]}`,
      "the drawing is 350 x 350 mm, but the sheet is 600 x 300 mm",
    ),
    (
      `{"cut": [{"setting": "score", "arcs": [{"center": [0, 0], "radius": 1}]}]}`,
      `the material has no cut setting named "score"`,
    ),
    (
      `{"engrave": [{"setting": "deep", "outline": [[0, 0], [5, 0], [0, 5]]}]}`,
      `the material has no engrave setting named "deep"`,
    ),
    (
      `{"engrave": [{"setting": "fill", "outline": [[14.25, 7.125], [0, 21.375], [7.125, 14.25]]}]}`,
      "the drawing has nothing to cut or engrave",
    ),
  )

  with_demo(() => {
    write_file("drawing", drawing)
    expect run_command("space drawing acrylic-6mm") == failure(1, "no quote: {reason}")
  })
}

test "a space's number with too many places is refused, and not rounded" with scenarios {
  (exact, finer) = each(("0.50", "0.504"), (`"sheet_margin": 5`, `"sheet_margin": 5.0001`))
  with_demo(() => {
    write_file("fine", demo_space_json.replace(exact, finer))
    expect run_command("fine coasters plywood-3mm").exit_code == 2
  })
}

fn run_on(drawing: Str) -> CommandResult {
  write_file("drawing", drawing)
  run_command("space drawing plywood-3mm")
}

// Each corner is its x and y, as they're written.
fn path(corners: [Str]) -> Text {
  lines = List.filled_by(corners.size - 1, n => {
    `{"from": [A], "to": [B]}`.replace("A", corners[n]).replace("B", corners[n + 1])
  })

  `{"cut": [{"setting": "through", "lines": [` + lines.join(", ") + "]}]}"
}

fn circle(radius: Str) -> Text {
  `{"cut": [{"setting": "through", "arcs": [{"center": [0, 0], "radius": R}]}]}`.replace(
    "R",
    radius,
  )
}

test "a square with computed corners has the quote of an exact one" with scenarios {
  computed = path([
    "6.123233995736766e-17, 0",
    "50.00000000000001, 0",
    "50, 49.99999999999999",
    "0, 50",
    "0, -1e-9",
  ])

  with_demo(() => {
    found = run_on(computed)
    expect found == run_on(path(["0, 0", "50, 0", "50, 50", "0, 50", "0, 0"]))
    expect found.stdout.contains("13.353 s") and found.stdout.contains("Total         0.63")
  })
}

test "the limits apply to the rounded drawing" with scenarios {
  with_demo(() => {
    expect run_on(path(["0, 0", "600.0004, 10"])).stdout.contains("Total         0.93")
    for end in ["600.0005, 10", "-600.0005, 10"] {
      expect run_on(path(["0, 0", end]))
        == failure(1, "no quote: the drawing is 600.001 x 10 mm, but the bed is 600 x 400 mm")
    }

    expect run_on(circle("0")).exit_code == 2
    expect run_on(circle("0.0004")) == run_on(circle("0"))
  })
}

test "a job that would take over 30 years exits with 1" with scenarios {
  with_demo(() => {
    write_file("space", demo_space_json.replace(`"speed": 15`, `"speed": 0.001, "passes": 2500`))
    expect run_on(path(["0, 0", "100, 0", "100, 100", "0, 100", "0, 0"]))
      == failure(1, "no quote: the job would take over 30 years")
  })
}

// In hundred thousandths.
type Fine = Int where -400 <= it <= 400

test "any number of a drawing is read as its nearest thousandth, however it's written" (
  thousandths: i16,
  fine: Fine,
) with scenarios {
  exact = 100 * Int(thousandths) + each(Int(fine), 50)
  nearest = decimal.text(exact.sign() * ((exact.abs() + 50) / 100), 3)
  plain = decimal.text(exact, 5)
  written = each(plain, plain + "9".repeat(30), "{exact}e-5", "{decimal.text(exact, 18)}E+13")
  quotes = each("", `"`)
  with_demo(() => {
    expect run_on(everywhere(written, quotes)) == run_on(everywhere(nearest, ""))
  })
}

fn everywhere(number: Str, quotes: Str) -> Text {
  drawing = `{"cut": [{"setting": "through", "lines": [{"from": [N, 0], "to": [50, N]}], `
    + `"arcs": [{"center": [N, N], "radius": R, "start": N, "sweep": N}]}], "engrave": [`
    + `{"setting": "fill", "outline": [[N, 0], [50, 0], [50, 1]], `
    + `"holes": [[[N, 0], [40, 0], [40, N]]]}]}`
  drawing
    .replace("N", quotes + number + quotes)
    .replace("R", quotes + number.trim_prefix("-") + quotes)
}

test "input that can't be used exits with 2" with scenarios {
  with_demo(() => {
    write_file("typo", `{"cuts": []}`)
    write_file("stopped", demo_space_json.replace(`"speed": 15`, `"speed": 0`))
    expect run_command("space lost plywood-3mm") == failure(2, `"lost": no such file or folder`)
    expect run_command("space typo plywood-3mm")
      == failure(2, "in the drawing: line 1: cuts isn't allowed here. Did you mean cut?")
    expect run_command("space coasters plywood-3mm --free-minutes -1")
      == failure(2, "--free-minutes must be at least 0 (see --help)")
    expect run_command("stopped coasters plywood-3mm").exit_code == 2
  })
}

test "a receipt that can't be written exits with 3" with scenarios {
  with_demo(() => {
    Stdout.write_unbuffered.answer_next(:failed(:full))
    found = run_command("space coasters plywood-3mm")
    expect found.exit_code == 3
    expect found.stderr.starts_with("laser-quote: output was lost:")
  })
}

test "a hole is read and checked like any outline" with scenarios {
  area = `{"engrave": [{"setting": "fill", "outline": [[0, 0], [50, 0], [50, 50], [0, 50]], `
  with_demo(() => {
    write_file("ring", area + `"holes": [[[10, 10], [40, 10], [40, 40], [10, 40]]]}]}`)
    write_file("slit", area + `"holes": [[[10, 10], [40, 10]]]}]}`)
    expect run_command("space ring plywood-3mm").stdout.contains("13.333 s at full power")
    expect run_command("space slit plywood-3mm")
      == failure(2, `in the drawing: "engrave[0].holes[0]": needs at least 3 points`)
  })
}

test "with nothing engraved, the receipt has no line for it, and the JSON has zeros"
    with scenarios {
  with_demo(() => {
    write_file("slit", `{"cut": [{"setting": "score", "lines": [{"from": [0, 0], "to": [9, 0]}]}]}`)
    expect run_command("space slit plywood-3mm").stdout.contains("without duplicates\n\nCutting")
    expect run_command("space slit plywood-3mm --json").stdout
      .contains(`"engraved":{"patches":0,"rows":0}`)
  })
}

test "the receipt and the JSON say when a job is turned" with scenarios {
  slit = `{"cut": [{"setting": "through", "lines": [{"from": [0, 0], "to": END}]}]}`
  with_demo(() => {
    write_file("upright", slit.replace("END", "[0, 500]"))
    write_file("level", slit.replace("END", "[-500, 0]"))
    level = run_command("space level plywood-3mm").stdout
    expect level.starts_with("Material: plywood-3mm\nCuts:")
    expect run_command("space upright plywood-3mm") == CommandResult {
      stdout: level.replace("\nCuts:", "\nTurned a quarter turn to fit the bed\nCuts:"),
    }

    expect run_command("space upright plywood-3mm --json").stdout.contains(`"turned":true`)
    expect run_command("space level plywood-3mm --json").stdout.contains(`"turned":false`)
  })
}
