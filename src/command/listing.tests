// What --text prints.
import server/scenarios { CommandResult, run_command }
import ../main { pair, pair_listing, undamped_buoy, with_tool }

test "lists a model from a file or from standard input" with scenarios {
  with_tool(() => {
    expect run_command("pair --text") == CommandResult { stdout: pair_listing }
    expect run_command("- --text", input: pair) == CommandResult { stdout: pair_listing }
  })
}

test "a conflict is a finding, and not a failure" with scenarios {
  with_tool(() => {
    outcome = run_command("- --text", input: "mass m\nmotion u m\nmotion v m")
    expect outcome.exit_code == 0
    expect outcome.stdout.contains("1 conflict (so the counts are provisional)\n")
    expect outcome.stdout.contains("1 m shares one speed. CONFLICT: several links set the speed\n")
  })
}

const sea_pair = """
  joint sea
  motion swell sea
  mass p1
  mass p2
  spring float1 p1 sea
  spring float2 p2 sea
  spring west ground p1

  """

const sea_pair_listing = """
  Floating bridge
  5 independent energy stores, 0 dependent, 0 conflicts

  1 p1 shares one speed
    0 p1–sea  sets the force
    I p1      sets the speed  independent store
    C west    sets the force  independent store

  0 p1–sea shares one force
    1 sea     sets the speed
    1 p1      sets the speed
    C float1  sets the force  independent store

  1 sea shares one speed
    0 p1–sea  sets the force
    0 sea–p2  sets the force
    Sf swell  sets the speed

  0 sea–p2 shares one force
    1 sea     sets the speed
    1 p2      sets the speed
    C float2  sets the force  independent store

  1 p2 shares one speed
    0 sea–p2  sets the force
    I p2      sets the speed  independent store

  """

test "lists two pontoons on one sea" with scenarios {
  with_tool(() => {
    expect run_command("- --text", input: sea_pair) == CommandResult { stdout: sea_pair_listing }
  })
}

test "lists a damper of 0" with scenarios {
  listing = """
    Floating bridge
    2 independent energy stores, 0 dependent, 0 conflicts

    1 p shares one speed
      I p       sets the speed  independent store
      C float   sets the force  independent store
      R drag    sets the force
      Se swell  sets the force

    """
  with_tool(() => {
    expect run_command("- --text", input: undamped_buoy) == CommandResult { stdout: listing }
  })
}
