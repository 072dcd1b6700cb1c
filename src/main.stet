// The command, which reads a space and a drawing from JSON and prints a quote.
import cli
import io
import json
import system
import ./billing { Allowance }
import ./laser
import ./makerspace { Space }
import ./reading
import ./receipt

// Prices a laser job from its drawing.
data Options {
  space: cli.File,              // the machine, rates and approved materials, as JSON
  drawing: cli.File,            // the lines, arcs and engraving areas, as JSON
  material: Text,               // one of the approved materials
  free_minutes: Allowance = 0,  // the free minutes that the member has left
  as_json: Bool,                // print the quote as JSON
}

Options is cli.Cli {
  space as "SPACE", drawing as "DRAWING", material as "MATERIAL", as_json as "--json"
}

type BadInput { message: Text }

fn load<T: Owned>(file: cli.File, what: Str, decode: fn([u8]) -> T fails json.Error) -> T {
  contents = io.read(file.path()) catch e { fail BadInput { message: "{e}" } }
  decode(contents) catch e { fail BadInput { message: "in the {what}: {e}" } }
}

fn report(exit_code: u8, message: Str) -> u8 {
  io.report(exit_code, "laser-quote: {system.unquoted_line(message)}")
}

fn main() -> u8 {
  options = cli.read<Options>("laser-quote") catch e { return cli.report(e) }
  space = load(options.space, "space", source => json.decode_strict<Space>(source)) catch e {
    return report(2, e.message)
  }

  drawing = load(options.drawing, "drawing", reading.drawing) catch e {
    return report(2, e.message)
  }

  quote = laser.quote(space, drawing, options.material, options.free_minutes) catch refusal {
    return report(1, "no quote: {refusal}")
  }

  output = if options.as_json { json.encode(quote) + "\n" } else { receipt.text(quote) }
  io.write_stdout(output) catch e { return report(3, "output was lost: {e}") }
  0
}
