// These tests run the real main on a simulated machine.
import server/scenarios { CommandResult, run_command }

const heading = "class,price,longest,middle,shortest,total\n"

const market = "{heading}Flat,2.10,340,250,30,\nSize 60,7.50,,,,600\nSize 80,8.50,,,,800\n"
  + "Size 100,10.50,,,,1000\nSize 120,12.00,,,,1200\nSize 160,17.00,1000,,,1600\n"

const girth = "class,price,longest,middle,shortest,total,girth\n"
  + "Small,5.00,600,,,,500\nLarge,9.00,1000,,,,2000\n"

fn with_tool(scene: fn()) {
  table_text = "{heading}Small,4.20,,,,300\nLarge,9,,,,500\n"
  scenarios.run(
    main,
    autostart: false,
    files: [
      ("prices", table_text),
      ("market", market),
      ("girth", girth),
      ("extra", girth.replace("girth", "volume")),
      ("empty", heading),
      ("belt", "box 100x80x50 turn=30\n"),
    ],
    scene,
  )
}

fn play(text: Str) -> CommandResult { run_command("-p prices", input: text) }

test "a parcel's bounds and class are printed" with scenarios {
  with_tool(() => {
    expect run_command("--prices prices belt") == CommandResult {
      stdout: "parcel 1\n  length  99 to 109 mm\n  width   79 to 90 mm\n  height  49 to 55 mm\n"
        + "  class   Small, price 4.20\n",
    }
  })
}

table refusals(row: Int) -> (Str, Str) {
  0    => ("box 120x100x80", "  class   none: the bounds run from Small to Large\n")
  1    => ("box 200x200x100", "  class   none: it may be too large for Large\n")
  2    => ("box 200x200x200", "  class   none: too large for every class\n")
  else => ("dead side 20-383\nbox 50x50x50", "at least 39 mm\n  without side beams 20-383\n  class   none: it may be too large for Small\n")
}

test "a parcel with no class has no price, and the exit code is 1" with scenarios {
  (text, ending) = refusals(each(0..4))
  with_tool(() => {
    ran = play(text)
    expect ran.exit_code == 1 and ran.stdout.ends_with(ending) and not ran.stdout.contains("price")
  })
}

test "each parcel gets its own price, and an earlier one with no class still makes it 1"
    with scenarios {
  with_tool(() => {
    ran = play("box 200x200x200\nbox 150x150x100\nbox 50x50x50")
    expect ran.exit_code == 1
    expect ran.stdout.lines().filter(line => line.starts_with("  class")) == [
      "  class   none: too large for every class",
      "  class   Large, price 9.00",
      "  class   Small, price 4.20",
    ]
  })
}

test "dead beams cost a parcel its class if they leave it in doubt" with scenarios {
  with_tool(() => {
    expect play("box 100x100x72").stdout.ends_with("Small, price 4.20\n")
    expect play("dead top 217-222\ndead side 36\nbox 100x100x72").stdout.ends_with(
      "  without top beams 217-222\n  without side beam 36\n"
        + "  class   none: the bounds run from Small to Large\n"
    )
  })
}

test "a belt that couldn't be watched isn't reported as empty" with scenarios {
  with_tool(() => {
    expect play("") == CommandResult { stdout: "no parcel was measured\n" }
    expect play("dead top 170-215\nbox 50x50x50") == CommandResult {
      exit_code: 1,
      stdout: "no parcel was measured\n"
        + "warning: a parcel could have passed unseen at top beams 170-215\n",
    }
  })
}

fn play_at_market(text: Str) -> CommandResult { run_command("--prices market", input: text) }

test "a loose contact on an empty belt is a warning, and no parcel" with scenarios {
  with_tool(() => {
    expect play_at_market("dead top 192 at=100\nrevived top 192 at=250\n") == CommandResult {
      exit_code: 1,
      stdout: "warning: top beam 192 may have a loose contact\nno parcel was measured\n",
    }
  })
}

fn refused_parcel(reason: Str) -> CommandResult {
  CommandResult { exit_code: 1, stdout: "parcel 1\n  class   none: {reason}\n" }
}

test "a parcel isn't measured with the shadow of a loose contact" with scenarios {
  (beam, end) = each(("side beam 300", 200), ("top beam 192", 350))
  name = beam.replace("beam ", "")
  with_tool(() => {
    expect play_at_market("box 200x150x100\ndead {name} at=100\nrevived {name} at={end}\n")
      == refused_parcel("{beam} may have a loose contact")
  })
}

test "a warning takes no number, a refused parcel takes one, and the run goes on" with scenarios {
  with_tool(() => {
    ran = play(
      "box 50x50x50\ndead top 9 at=150\nrevived top 9 at=200\n"
        + "box 50x50x50\ndead side 99 at=70\nrevived side 99 at=90\nbox 50x50x50"
    )
    expect ran.exit_code == 1
    expect ran.stdout.lines().filter(line => not line.ends_with(" mm")) == [
      "parcel 1",
      "  class   Small, price 4.20",
      "warning: top beam 9 may have a loose contact",
      "parcel 2",
      "  class   none: side beam 99 may have a loose contact",
      "parcel 3",
      "  class   Small, price 4.20",
    ]
  })
}

const too_close = "it may be more than one parcel, so leave 60 mm between them"

test "two close parcels share a number and get no price, and the next one does" with scenarios {
  with_tool(() => {
    ran = play_at_market(
      "gap 50\nbox 200x150x100\nbox 200x150x100\ngap 300\nbox 330x210x120 turn=27\n"
    )
    expect ran == CommandResult {
      exit_code: 1,
      stdout: "parcel 1\n  class   none: {too_close}\n"
        + "parcel 2\n  length  329 to 339 mm\n  width   209 to 219 mm\n  height  119 to 125 mm\n"
        + "  class   Size 80, price 8.50\n",
    }
  })
}

test "20 mm between two close parcels is noticed, with beams dead" with scenarios {
  with_tool(() => {
    expect play_at_market(
      "dead top 150-151\ngap 20\nbox 200x150x100 turn=30\nbox 200x150x100 turn=30\n"
    ) == refused_parcel(too_close)
  })
}

test "a suspect beam's reason comes before that of close parcels" with scenarios {
  (frame, beam) = each(("top", 20), ("side", 300))
  with_tool(() => {
    expect play_at_market(
      "gap 40\nbox 200x150x100\ndead {frame} {beam} at=100\nrevived {frame} {beam} at=105\nbox 200x150x100\n"
    ) == refused_parcel("{frame} beam {beam} may have a loose contact")
  })
}

test "close parcels that are 60 mm apart are priced, even one that darkens a single side beam"
    with scenarios {
  with_tool(() => {
    expect play_at_market("gap 60\nbox 200x150x100\nbox 230x160x2 turn=45\n") == CommandResult {
      stdout: "parcel 1\n  length  198 to 208 mm\n  width   149 to 159 mm\n  height  99 to 105 mm\n"
        + "  class   Size 60, price 7.50\n"
        + "parcel 2\n  length  229 to 243 mm\n  width   159 to 174 mm\n  height  1 to 7 mm\n"
        + "  class   Flat, price 2.10\n",
    }
  })
}

fn refused(message: Str) -> CommandResult {
  CommandResult { exit_code: 2, stderr: "parcel-sizer: {message}\n" }
}

test "bad input ends with 2, before anything is measured" with scenarios {
  with_tool(() => {
    expect play("box 50x50x50\nstop") == refused("standard input: line 2: expected the seconds")
    expect run_command("-p empty belt") == refused("empty: there are no classes")
    expect run_command("-p missing belt") == refused("missing: no such file or folder")
    expect run_command("-p prices missing") == refused("missing: no such file or folder")
    expect run_command("belt").exit_code == 2
  })
}

test "a table with an extra column is refused, and the column is named" with scenarios {
  with_tool(() => {
    ran = run_command("--prices extra", input: "box 400x300x200\n")
    expect ran.exit_code == 2 and ran.stdout == "" and ran.stderr.contains("\"volume\"")
  })
}

test "a girth column limits a class, and has nothing weighed" with scenarios {
  with_tool(() => {
    expect run_command("--prices girth", input: "box 400x300x200\n") == CommandResult {
      stdout: "parcel 1\n  length  398 to 409 mm\n  width   297 to 310 mm\n  height  199 to 205 mm\n"
        + "  class   Large, price 9.00\n",
    }
  })
}
