// What --out saves, and which files it won't touch.
import server/scenarios { CommandResult, check_all_or_nothing, read_file, run_command, write_file }
import ../main { buoy, buoy_response, failure, pair, pair_listing, stores, with_tool }

test "--out saves a listing, and the counts go to standard error" with scenarios {
  with_tool(() => {
    expect run_command("pair --text -o saved")
      == CommandResult { stderr: "1 independent energy store, 1 dependent, 0 conflicts\n" }
    expect read_file("saved") == pair_listing
  })
}

test "saves a response, and --unfolded changes nothing in it" with scenarios {
  with_tool(() => {
    expect run_command("- --response 8 --unfolded -o saved", input: buoy)
      == CommandResult { stderr: "{stores(2)}\n" }
    expect read_file("saved") == buoy_response
  })
}

test "whatever fails, the saved file is whole or absent" with scenarios {
  with_tool(() => check_all_or_nothing("pair --out saved"))
}

const overwrites_model = "--out would overwrite the model"

test "--out can't be the model's own file, for a picture or for a response" with scenarios {
  with_tool(() => {
    expect run_command("pair -o ./pair") == failure(2, overwrites_model)
    expect read_file("pair") == pair
    write_file("saved", buoy_response)
    expect run_command("saved --response 8 -o saved") == failure(2, overwrites_model)
  })
}

test "--out that's the model's own file is called that, even if it ends in .bridge" with scenarios {
  with_tool(() => {
    write_file("m.bridge", "mass p\n")
    expect run_command("m.bridge -o ./m.bridge") == failure(2, overwrites_model)
    expect read_file("m.bridge") == "mass p\n"
  })
}

const bridge_ending = "--out can't end in .bridge"

test "a piped model isn't replaced by its picture" with scenarios {
  model = "mass p 1.2e6\nspring float p ground 6e6\nwave swell p 8e5\n"
  listing = """
    Floating bridge
    2 independent energy stores, 0 dependent, 0 conflicts

    1 p shares one speed
      I p       sets the speed  independent store
      C float   sets the force  independent store
      Se swell  sets the force

    """
  with_tool(() => {
    write_file("m.bridge", model)
    expect run_command("- -o m.bridge", input: model) == failure(2, bridge_ending)
    expect run_command("m.bridge --text") == CommandResult { stdout: listing }
  })
}

test "a model isn't replaced by another model's picture" with scenarios {
  with_tool(() => {
    write_file("a.bridge", pair)
    write_file("b.bridge", buoy)
    expect run_command("a.bridge -o b.bridge") == failure(2, bridge_ending)
    expect read_file("b.bridge") == buoy
  })
}
