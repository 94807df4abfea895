// What --text prints.
import server/scenarios { CommandResult, run_command }
import ../main { pair, pair_listing, undamped_buoy, with_tool }

test "lists a model from a file or from standard input" with scenarios {
  with_tool(() => {
    expect run_command("pair --text") == CommandResult { stdout: pair_listing }
    expect run_command("- --text", input: pair) == CommandResult { stdout: pair_listing }
  })
}

test "a conflict is a finding, and not a failure" with scenarios {
  with_tool(() => {
    outcome = run_command("- --text", input: "mass m\nmotion u m\nmotion v m")
    expect outcome.exit_code == 0
    expect outcome.stdout.contains("1 conflict (so the counts are provisional)\n")
    expect outcome.stdout.contains("1 m shares one speed. CONFLICT: several links set the speed\n")
  })
}

test "lists a jammed ramp from a text with a byte-order mark and mixed line endings"
    with scenarios {
  model = "\u{feff}title Jammed ramp # not in the title\r\nanchor quay\rmass p\r\n"
    + "strut ramp quay p\nmotion tide p"
  listing = """
    Jammed ramp
    0 independent energy stores, 1 dependent, 1 conflict (so the counts are provisional)

    1 p shares one speed. CONFLICT: several links set the speed
      I p      sets the force  dependent store
      Sf ramp  sets the speed
      Sf tide  sets the speed

    """
  with_tool(() => {
    expect run_command("- --text", input: model) == CommandResult { stdout: listing }
  })
}

const sea_pair = """
  joint sea
  motion swell sea
  mass p1
  mass p2
  spring float1 p1 sea
  spring float2 p2 sea
  spring west ground p1

  """

const sea_pair_listing = """
  Floating bridge
  5 independent energy stores, 0 dependent, 0 conflicts

  1 p1 shares one speed
    0 p1–sea  sets the force
    I p1      sets the speed  independent store
    C west    sets the force  independent store

  0 p1–sea shares one force
    1 sea     sets the speed
    1 p1      sets the speed
    C float1  sets the force  independent store

  1 sea shares one speed
    0 p1–sea  sets the force
    0 sea–p2  sets the force
    Sf swell  sets the speed

  0 sea–p2 shares one force
    1 sea     sets the speed
    1 p2      sets the speed
    C float2  sets the force  independent store

  1 p2 shares one speed
    0 sea–p2  sets the force
    I p2      sets the speed  independent store

  """

test "lists two pontoons on one sea" with scenarios {
  with_tool(() => {
    expect run_command("- --text", input: sea_pair) == CommandResult { stdout: sea_pair_listing }
  })
}

test "lists a damper of 0" with scenarios {
  listing = """
    Floating bridge
    2 independent energy stores, 0 dependent, 0 conflicts

    1 p shares one speed
      I p       sets the speed  independent store
      C float   sets the force  independent store
      R drag    sets the force
      Se swell  sets the force

    """
  with_tool(() => {
    expect run_command("- --text", input: undamped_buoy) == CommandResult { stdout: listing }
  })
}

test "lists a spring in series with a damper of 0 as a dependent store" with scenarios {
  model =
    "mass p 1.2e6\njoint shackle\nspring line p shackle 2e6\ndamper absorber shackle ground 0\n"
  listing = """
    Floating bridge
    1 independent energy store, 1 dependent, 0 conflicts

    1 p shares one speed
      0 p–shackle  sets the force
      I p          sets the speed  independent store

    0 p–shackle shares one force
      1 p         sets the speed
      C line      sets the speed  dependent store
      R absorber  sets the force

    """
  with_tool(() => {
    expect run_command("- --text", input: model) == CommandResult { stdout: listing }
  })
}
