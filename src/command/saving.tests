// What a run does to the output folder, and to what it finds there.
import sim
import server/scenarios {
  CommandResult, check_all_or_nothing, check_concurrent, count_files_containing, main_host,
  read_file, run_command, write_file,
}
import /src/main { edit_table, text_of, this_spring, with_example }

const much_later = "in out --date 2031-03-15"

test "a second run leaves no sheet of the first" with scenarios {
  with_example(() => {
    expect run_command(this_spring).exit_code == 0
    write_file("out/alder-creek/.DS_Store", "")
    edit_table("fields.csv", "Creek Bottom", "Meadow")
    expect run_command(this_spring).exit_code == 0
    expect read_file("out/alder-creek/field-creek-bottom.txt") is none
    expect read_file("out/alder-creek/field-meadow.txt") is not none
  })
}

test "someone else's file is never replaced" with scenarios {
  name = each("letter.txt", "alder-creek/order.txt", "alder-creek/maps/soil.png")
  with_example(() => {
    expect run_command(this_spring).exit_code == 0
    write_file("out/{name}", "mine")
    expect run_command(much_later) == CommandResult {
      exit_code: 3,
      stderr: "fertilizer-sheets: the output folder holds {name}, which this program didn't write, or which has been edited. Move it, or name another folder.\n",
    }

    expect text_of("out/{name}") == "mine"
  })
}

test "a first run adds nothing to a folder that holds someone's file" with scenarios {
  with_example(() => {
    write_file("out/letter.txt", "Ask about lime.\n")
    run = run_command(this_spring)
    expect (run.exit_code, run.stdout) == (3, "") and run.stderr.contains("letter.txt")
    expect text_of("out/letter.txt") == "Ask about lime.\n"
    expect main_host().edit_disk(disk => disk.files.keys().filter(path => path.contains("out")))
      == ["out/letter.txt"]
  })
}

test "a sheet that someone has copied or written on is kept" with scenarios {
  (name, note) = each(
    ("alder-creek/order for 2027.txt", ""),
    ("2027/alder-creek/order.txt", ""),
    ("alder-creek/order.txt", "Paid on April 2.\n"),
  )
  with_example(() => {
    expect run_command(this_spring).exit_code == 0
    kept = note + text_of("out/alder-creek/order.txt")
    write_file("out/{name}", kept)
    run = run_command(much_later)
    expect read_file("out/{name}") == kept and run.exit_code == 3
  })
}

test "a file that's saved while the new pages are being written is kept" with scenarios {
  name = each("alder-creek/letter.txt", "alder-creek/order.txt")
  is_same_size = each(false, true)
  operation = each(1..=80)
  with_example(() => {
    expect run_command(this_spring).exit_code == 0
    corrected = text_of("out/alder-creek/order.txt").replace("186 bags", "190 bags")
    mine = if is_same_size { corrected } else { Text("mine") }
    (run, was_writing) = sim.pause_at_file_operation(
      operation,
      1m,
      () => run_command(much_later),
      _ => {
        is_writing = count_files_containing("2031-03-15, from") < 7
        if is_writing { write_file("out/{name}", mine) }
        is_writing
      },
    )

    if operation == 80 { expect was_writing == false }  // So every operation was tried.
    if was_writing == true {
      expect run.exit_code == 3 and text_of("out/{name}") == mine
      expect count_files_containing("2031-03-15, from") == 0
    }
  })
}

test "the tables can't be the output" with scenarios {
  with_example(() => {
    expect run_command("in in --date 2027-03-15").exit_code == 3
    expect read_file("in/fields.csv") is not none
  })
}

test "whatever fails, the sheets are all old or all new" with scenarios {
  set_time_limit(120s)
  with_example(() => {
    expect run_command(this_spring).exit_code == 0
    check_all_or_nothing(much_later)
  })
}

test "two runs at once don't mix their sheets" with scenarios {
  with_example(() => {
    expect run_command("in out --date 2028-03-15").exit_code == 0

    // A run refuses to replace the folder while another is replacing it.
    check_concurrent(this_spring, much_later, busy: ["it's busy"])
  })
}
