// parcel-sizer --prices FILE [SCENE]
//
// Plays a scene on the simulated rig, and prints each parcel's size, weight and class.
import cli
import io
import system
import ./price_file { Tariff }
import ./prices
import ./report
import ./rig { Rig }
import ./scene { Scene }
import ./scene_file
import ./simulator { Simulator }
import ./sizer

// Sizes the parcels on a simulated belt, and gives each a class from a price table.
data Options {
  // a CSV file with the columns class,price,longest,middle,shortest,total, and any of
  // weight,divisor,girth,min_longest,min_middle
  prices: cli.File,
  // what's on the belt, with lines like "box 300x200x150 turn=25" (default: standard input)
  scene: cli.File?,
}

Options is cli.Cli { prices as "-p --prices", scene as "SCENE" }

type BadInput { message: Text }

fn read_prices(file: cli.File) -> Tariff {
  text = io.read_text(file.path()) catch e { fail BadInput { message: e.unquoted() } }
  price_file.parse(text) catch e { fail BadInput { message: "{file.text()}: {e.message}" } }
}

fn read_scene(file: cli.File?) -> Scene {
  name = file?.text() else "standard input"
  bytes = io.reader_or_stdin(file?.path()).read_all() catch e {
    fail BadInput { message: e.unquoted() }
  }

  text = bytes.utf8() else fail BadInput { message: "{name}: it isn't UTF-8" }
  scene_file.parse(text) catch e {
    fail BadInput { message: "{name}: line {e.line_number}: {e.message}" }
  }
}

// Returns whether every parcel was seen and given a class, with no warning.
fn size_parcels(tariff: Tariff) -> Bool {
  // The class that's printed with some bounds is the one for those bounds.
  claim before report.parcel(_, scan, rows, verdict) {
    rows == tariff.classes
      and verdict == prices.classify(rows, scan.measurement, scan.weight_bounds())
  }

  var count = 0, is_all_well = true
  unwatched = sizer.run(tariff.is_by_weight, finding => match finding {
    :measured(scan) => {
      verdict = prices.classify(tariff.classes, scan.measurement, scan.weight_bounds())
      count += 1
      if verdict is not :class(_) { is_all_well = false }
      Console.print(report.parcel(count, scan, tariff.classes, verdict))
    }
    :refused(reason) => {
      if reason is not :no_parcel(_) { count += 1 }
      is_all_well = false
      Console.print(report.refused(count, reason))
    }
  })

  if count == 0 { Console.print("no parcel was measured") }
  if not unwatched.is_empty() { Console.print(report.unwatched(unwatched)) }
  is_all_well and unwatched.is_empty()
}

fn main() -> u8 {
  options = cli.read<Options>("parcel-sizer") catch e { return cli.report(e) }
  (tariff, played) = (read_prices(options.prices), read_scene(options.scene)) catch e {
    return io.report(2, "parcel-sizer: {system.unquoted_line(e.message)}")
  }

  with Rig = Simulator(played) {
    if size_parcels(tariff) { 0 } else { 1 }
  }
}
