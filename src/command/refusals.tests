// The options, models and responses that the command refuses. For --out, see saving.tests.
import math
import server/scenarios { CommandResult, read_file, run_command, write_file }
import ../main { failure, undamped_buoy, with_tool }

// Options and models.

test "a mistake in a model is reported with its line, and nothing is saved" with scenarios {
  with_tool(() => {
    expect run_command("- -o saved", input: "\nwave w m")
      == failure(1, "line 2: m hasn't been declared")
    expect read_file("saved") is none
  })
}

test "a model that isn't UTF-8 is refused" with scenarios {
  with_tool(() => {
    write_file("binary", [u8(255)])
    expect run_command("binary") == failure(1, "the model isn't UTF-8")
  })
}

test "a missing file or an unknown option gets exit code 2" with scenarios {
  with_tool(() => {
    expect run_command("x") == failure(2, "\"x\": no such file or folder")
    expect run_command("pair --folded").exit_code == 2
  })
}

test "a bad period, or --text with --response, is refused before the model is looked at"
    with scenarios {
  options = each(
    "--response",
    "--response 0",
    "--response -8",
    "--response 1e1",
    "--response 3:2:1",
    "--response 8 --text",
  )
  with_tool(() => {
    outcome = run_command("pair -o saved {options}")
    expect outcome.exit_code == 2 and outcome.stdout == "" and outcome.stderr.contains("--response")
    expect read_file("saved") is none
  })
}

test "the message for --response with --text names both options" with scenarios {
  with_tool(() => {
    outcome = run_command("- --response 8 --text", input: "mass p 1\n")
    expect outcome.exit_code == 2 and outcome.stdout == ""
    expect outcome.stderr.contains("--response can't be used with --text")
  })
}

test "a negative damper and a spring of 0 are mistakes" with scenarios {
  (lines, message) = each(
    ("spring float p ground 6e6\ndamper drag p ground -3e5", "a damper's value can't be below 0"),
    ("damper drag p ground 0\nspring float p ground 0", "a spring's value has to be above 0"),
  )
  with_tool(() => {
    expect run_command("- --text", input: "mass p 1.2e6\n{lines}\n")
      == failure(1, "line 3: {message}")
  })
}

// Responses.

fn expect_no_response(asked: Str, model: Str, message: Str) {
  with_tool(() => {
    expect run_command("- --response {asked}", input: model) == failure(1, message)
    expect run_command("- --response {asked} -o saved", input: model) == failure(1, message)
    expect read_file("saved") is none
  })
}

test "a response needs every value" with scenarios {
  model = """
    repeat 1 to 3
      mass p\{i} 1.2e6
      spring float\{i} p\{i} ground 6e6
    end
    strut bolt p1 p2
    spring hinge p2 p3
    wave swell p1

    """
  expect_no_response("8", model, "line 6: hinge has no value, and --response needs one")
}

test "a joint that's adrift is reported ahead of a missing value" with scenarios {
  model = "mass p\njoint a\njoint b\nspring k a b 1\n"
  expect_no_response("8", model, "line 2: nothing connects a to a mass or an anchor")
}

const clashing = """
  mass p 1.2e6
  spring float p ground 6e6
  strut ramp ground p
  motion tide p 0.1

  """

test "a response needs a bridge with no conflict" with scenarios {
  (model, message) = each(
    (clashing, "conflict at 1-junction p: several links set the speed"),
    ("joint j\nwave w j 1", "conflict at 1-junction j: no link sets the speed"),
  )
  expect_no_response("8", model, message)
}

test "there's no response for a damper with no value, or a joint that only dampers of 0 hold"
    with scenarios {
  (more, message) = each(
    ("damper d p ground", "line 5: d has no value, and --response needs one"),
    (
      "joint j\ndamper d p j 0\ndamper e j ground 0",
      "conflict at 0-junction p–j: several links set the force",
    ),
  )
  expect_no_response("8", undamped_buoy + more, message)
}

test "two dampers of 0 in series cost an otherwise sound bridge its response" with scenarios {
  model = """
    mass p 1.2e6
    spring float p ground 6e6
    wave swell p 8e5
    joint j
    damper a p j 0
    damper b j ground 0

    """
  expect_no_response("8", model, "conflict at 0-junction p–j: several links set the force")
}

const resonant = """
  mass p 1e5
  spring float p ground 986960.4401089358
  wave swell p 8e5

  """

fn untrustworthy(seconds: Str) -> Text {
  "no trustworthy figures at {seconds} s: a resonance, a spring or damper so stiff that it should "
    + "be a strut, or values out of range"
}

test "a missing value is reported first, then a conflict, and then a period that can't be trusted"
    with scenarios {
  conflict = "joint j\nmotion u j 1\nmotion v j 1\n"
  (more, message) = each(
    ("", untrustworthy("2.000")),
    (conflict, "conflict at 1-junction j: several links set the speed"),
    (
      conflict + "repeat 3 to 4\n\nmass q\{i}\nend",
      "line 9: q3 has no value, and --response needs one",
    ),
  )
  expect_no_response("2", resonant + more, message)
}

test "a very stiff spring's figures are refused as untrustworthy" with scenarios {
  model = """
    mass p 1.2e6
    mass q 1.2e6
    spring float p ground 6e6
    damper drag p ground 3e5
    spring weld p q 1e30
    wave swell q 8e5

    """
  expect_no_response("8", model, untrustworthy("8.000"))
}

test "whatever its cause, a refused period gets the same words, with its own seconds"
    with scenarios {
  (asked, seconds) = each(("0.25", "0.250"), ("2", "2.000"), ("37.125:40:1", "37.125"))
  frequency = math.tau / (seconds.to_float() else panic("it's a number"))
  model = each(
    "mass p 1\nspring k p ground {frequency * frequency}\nwave w p 1",
    "mass p 1\nmass q 1\ndamper d p ground 1\nspring k p q 1e30\nwave w q 1",
    "mass p 1\nmass q 1\nspring k p ground 1\ndamper d p q 1e30\nwave w q 1",
    "mass p 1e-300\nwave w p 1e300",
    "mass p 1e200\nwave w p 1e-200",
    "joint j\nmotion m j 5e-324",
  )
  expect_no_response(asked, model, untrustworthy(seconds))
}

test "a damper of 0 doesn't damp a resonance" with scenarios {
  expect_no_response("2", resonant + "damper drag p ground 0\n", untrustworthy("2.000"))
}

test "a sweep says at which of its periods the figures can't be trusted" with scenarios {
  model = "mass p 1\nspring float p ground 9.869604401089358\nwave swell p 1\n"
  expect_no_response("1.5:2.5:0.5", model, untrustworthy("2.000"))
}

test "a sweep through resonances prints nothing, and names its first refused period"
    with scenarios {
  slower = each("", "mass q 1e5\nspring l q ground 631654.6816697189\nwave v q 1")
  expect_no_response("1.5:2.5:0.5", resonant + slower, untrustworthy("2.000"))
}
