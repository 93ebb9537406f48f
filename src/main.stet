// fertilizer-sheets TABLES OUT [--date DATE]
import cli
import error
import io
import system
import time { Date }
import unicode
import zone
import ./county
import ./farms
import ./names
import ./order { TooLarge }
import ./output { ForeignFile }
import ./report { Report }
import ./spreadsheet { Mistakes }

const program = "fertilizer-sheets"

// Writes a fertilizer sheet for each field and an order for each farm.
data Options {
  // the folder with county.csv, products.csv, advice.csv, credits.csv, fields.csv, history.csv
  // and any passes.csv
  tables: cli.File,
  out: cli.File,  // the folder to write, which replaces an earlier run's
  date: Date?,    // the day to plan for, which sets the crop year (default: today)
}

Options is cli.Cli {
  tables as "TABLES", out as "OUT", date as "--date YYYY-MM-DD"
}

// The sheets are for the day that was asked for, or else for today.
claim before report.build(_, _, date) {
  last cli.read<Options>(_, _, _, _, _) returned options
    and if options.date is some(asked) {
      date == asked
    } else {
      last today() returned now and date == now
    }
}

// They're worked out from the tables as they were read, with credits that fade to that day's year.
claim before report.build(tables, all_farms, date) {
  last county.read returned read_tables
    and identical(tables, read_tables)
    and last farms.read(_, _, known, crop_year) returned read_farms
    and identical(all_farms, read_farms)
    and identical(known, tables)
    and crop_year == date.year
}

// Only a finished report is saved, and all of it is.
claim before output.save(_, folders) {
  last report.build returned finished and identical(folders, finished.folders)
}

// Nothing else changes a file.
claim never uses files except [files.read, output.save]

// The library's key would take a name with a stray space for another name.
claim never uses unicode.name_key except [names.name_key]

fn today() -> Date { zone.local(system.time_zone()).to_local(Clock.now()).date }

fn read_if_there(file: Path) -> List<u8>? {
  io.read(file) catch io.Error { reason: :missing, .. } { return none }
}

fn build_report(tables: Path, date: Date) -> Report {
  county_tables = county.read(
    settings: io.read("{tables}/county.csv"),
    products: io.read("{tables}/products.csv"),
    advice: io.read("{tables}/advice.csv"),
    credits: io.read("{tables}/credits.csv"),
    passes: read_if_there("{tables}/passes.csv"),
  )
  all_farms = farms.read(
    fields: io.read("{tables}/fields.csv"),
    history: io.read("{tables}/history.csv"),
    county: county_tables,
    crop_year: date.year,
  )
  report.build(county_tables, all_farms, date)
}

fn complain(exit_code: u8, message: Str) -> u8 {
  io.print_error("{program}: {message}")
  exit_code
}

fn main() -> u8 {
  options = cli.read<Options>(program) catch e { return cli.report(e) }
  date = options.date else (today() catch e { return complain(2, "{e}. Give a --date.") })

  finished = build_report(options.tables.path(), date) catch e {
    return match e {
      Mistakes(mistakes) => complain(1, "no sheets were written\n{mistakes.messages.join("\n")}")
      TooLarge(large) => complain(1, "a farm's order of {large.product} is too large to add up")
      io.Error(reason) => complain(2, reason.unquoted())
    }
  }

  output.save(options.out.path(), finished.folders) catch e {
    return match e {
      ForeignFile(file) => complain(
        3,
        "the output folder holds {file.name}, which this program didn't write, or which has been edited. Move it, or name another folder.",
      )
      io.Error(reason) => complain(3, reason.unquoted())
      error.Error(reason) =>
        complain(3, "the sheets couldn't be saved: {reason.operator_message()}")
    }
  }

  io.write_stdout(finished.summary) catch e {
    return complain(3, "the sheets were saved, but the summary was lost: {e}")
  }

  0
}
