// These tests run the real main on a simulated machine.
import math
import server/scenarios { CommandResult, check_all_or_nothing, read_file, run_command, write_file }
import ./legibility
import ./reading
import ./samples

const pair = "title Pair\nmass a\nmass b\nstrut s a b\n"

const pair_listing = """
  Pair
  1 independent energy store, 1 dependent, 0 conflicts

  1 a shares one speed
    0 a–b  sets the force
    I a    sets the speed  independent store

  0 a–b shares one force
    1 a   sets the speed
    1 b   sets the force
    Sf s  sets the speed

  1 b shares one speed
    0 a–b  sets the speed
    I b    sets the force  dependent store

  """

fn with_tool(scene: fn()) {
  scenarios.run(main, autostart: false, files: [("pair", pair)], scene)
}

test "lists a model from a file or from standard input" with scenarios {
  with_tool(() => {
    expect run_command("pair --text") == CommandResult { stdout: pair_listing }
    expect run_command("- --text", input: pair) == CommandResult { stdout: pair_listing }
  })
}

test "saves its output, and says what it found" with scenarios {
  with_tool(() => {
    expect run_command("pair --text -o saved")
      == CommandResult { stderr: "1 independent energy store, 1 dependent, 0 conflicts\n" }
    expect read_file("saved") == pair_listing
  })
}

test "whatever fails, the saved file is whole or absent" with scenarios {
  with_tool(() => check_all_or_nothing("pair --out saved"))
}

test "a conflict is a finding, and not a failure" with scenarios {
  with_tool(() => {
    outcome = run_command("- --text", input: "mass m\nmotion u m\nmotion v m")
    expect outcome.exit_code == 0
    expect outcome.stdout.contains("1 conflict (so the counts are provisional)\n")
    expect outcome.stdout.contains("1 m shares one speed. CONFLICT: several links set the speed\n")
  })
}

// The picture of a model, up to its legend, which has symbols of its own.
fn drawing(arguments: Str, model: Str) -> Text {
  outcome = run_command(arguments, input: model)
  expect outcome.exit_code == 0
  outcome.stdout.cut_text("<g class='legend'>").0
}

test "draws repeated sections once, and counts all of their stores" with scenarios {
  with_tool(() => {
    svg = drawing("-", samples.chain(9))
    expect svg.contains(">17 independent energy stores, 0 dependent, 0 conflicts<")
    expect svg.contains(">× 7<") and svg.count("class='pontoon'") == 3
    expect svg.count("class='link'") == 9
  })
}

test "draws every section when it's asked to" with scenarios {
  with_tool(() => {
    svg = drawing("- --unfolded", samples.chain(9))
    expect svg.count("class='component independent'") == 17 and svg.count("class='link'") == 33
    expect not svg.contains("class='fold'")
  })
}

test "marks conflicts and dependent stores, and escapes the title" with scenarios {
  with_tool(() => {
    svg = drawing("-", "title <a> & b\nmass m\nmotion u m\nmotion v m\nmass n")
    expect svg.count("class='junction conflict'") == 1
      and svg.count("class='component dependent'") == 1
    expect svg.contains(">Conflict at 1-junction m: several links set the speed<")
    expect svg.contains("&lt;a&gt; &amp; b") and not svg.contains("<a>")
  })
}

fn expect_legible(model: Str, summary: Str, is_folded: Bool = true) {
  write_file("model.bridge", model)
  flag = if is_folded { "" } else { " --unfolded" }
  expect run_command("model.bridge{flag} -o out.svg") == CommandResult { stderr: "{summary}\n" }
  svg = read_file("out.svg") else panic("the picture wasn't saved")
  expect legibility.faults(svg, parser.parse(model), is_folded) == []
}

fn stores(count: Int) -> Text {
  "{count} independent energy stores, 0 dependent, 0 conflicts"
}

test "links reach their junctions when pontoons ride on one sea" with scenarios {
  (count, store_count) = each((4, 13), (12, 37))
  with_tool(() => expect_legible(samples.on_one_sea(count), stores(store_count)))
}

test "links reach a pontoon with two moorings" with scenarios {
  with_tool(() => expect_legible(samples.moored(2), stores(41)))
}

test "links reach a pontoon with four moorings, unfolded" with scenarios {
  with_tool(() => expect_legible(samples.moored(4), stores(57), is_folded: false))
}

test "a tower's stays keep clear of the components that they pass" with scenarios {
  with_tool(() => expect_legible(samples.stayed(6), stores(27)))
}

test "links reach a sea that two motions contest" with scenarios {
  summary = "10 independent energy stores, 0 dependent, 1 conflict (so the counts are provisional)"
  with_tool(() => expect_legible(samples.on_one_sea(3) + "motion tide sea\n", summary))
}

// The counts on the frames and on the links of the picture that was just saved, and its pontoons.
fn saved_folds() -> (List<Int>, List<Int>, List<Text>) {
  saved = reading.read_svg(read_file("out.svg") else panic("the picture wasn't saved"))
  (
    saved.frames.map(frame => frame.copies),
    saved.lines.filter_map(line => line.copies),
    saved.symbols.filter(symbol => symbol.letter == "I").map(symbol => symbol.name),
  )
}

test "a hundred pontoons on one sea are drawn as three" with scenarios {
  with_tool(() => {
    expect_legible(samples.on_one_sea(100), stores(301))
    expect saved_folds() == ([98], [98], ["p1", "p2", "p100"])
  })
}

test "a braced deck is drawn with no more pontoons than it needs" with scenarios {
  (count, span, store_count, copies, drawn) = each((59, 10, 166, 3, 33), (26, 3, 74, 5, 10))
  model = """
    repeat 1 to {count}
      mass p\{i} 1.2e6
    end
    repeat 1 to {count - 1}
      spring deck\{i} p\{i} p\{i+1} 4e7
    end
    repeat 1 to {count - span}
      spring brace\{i} p\{i} p\{i+{span}} 1e6
    end

    """
  with_tool(() => {
    expect_legible(model, stores(store_count))
    (frames, _, pontoons) = saved_folds()
    expect frames == [copies] and pontoons.size == drawn
  })
}

const two_seas = """
  joint inner
  motion chop inner
  joint outer
  motion swell outer
  repeat 1 to 12
  mass p\{i}
  end
  repeat 1 to 6
  spring float\{i} p\{i} inner
  damper drag\{i} p\{i} inner
  end
  repeat 7 to 12
  spring float\{i} p\{i} outer
  damper drag\{i} p\{i} outer
  end

  """

test "pontoons on an inner and an outer sea fold apart" with scenarios {
  with_tool(() => {
    expect_legible(two_seas + samples.deck(12), stores(37))
    expect saved_folds() == ([5, 5], [5, 5], ["p1", "p2", "p7", "p12"])
  })
}

const one_stiff_float = """
  joint sea
  motion swell sea
  repeat 1 to 12
  mass p\{i} 1.2e6
  end
  repeat 1 to 5
  spring float\{i} p\{i} sea 6e6
  end
  spring float6 p6 sea 9e6
  repeat 7 to 12
  spring float\{i} p\{i} sea 6e6
  end

  """

test "a pontoon with a stiffer float stands between two folds" with scenarios {
  with_tool(() => {
    expect_legible(one_stiff_float + samples.deck(12), stores(37))
    expect saved_folds() == ([4, 5], [4, 5], ["p1", "p2", "p6", "p7", "p12"])
  })
}

test "a contested sea is drawn once, however many pontoons are folded on it" with scenarios {
  model = samples.on_one_sea(12).replace("swell sea\n", "swell sea\nmotion tide sea\n")
  summary = "37 independent energy stores, 0 dependent, 1 conflict (so the counts are provisional)"
  with_tool(() => {
    expect_legible(model, summary)
    expect saved_folds() == ([10], [10], ["p1", "p2", "p12"])
    expect read_file("out.svg")?.count("class='junction conflict'") == 1
  })
}

const sea_for_each_pair = """
  repeat 1 to 6
  joint sea\{i}
  motion swell\{i} sea\{i}
  mass port\{i}
  mass star\{i}
  spring left\{i} port\{i} sea\{i}
  spring right\{i} star\{i} sea\{i}
  spring beam\{i} port\{i} star\{i}
  end
  """

test "pairs that each have a sea fold along with it" with scenarios {
  with_tool(() => {
    expect_legible(sea_for_each_pair, stores(30))
    expect saved_folds() == ([6], [], ["port1", "star1"])
  })
}

const sea_pair = """
  joint sea
  motion swell sea
  mass p1
  mass p2
  spring float1 p1 sea
  spring float2 p2 sea
  spring west ground p1

  """

const sea_pair_listing = """
  Floating bridge
  5 independent energy stores, 0 dependent, 0 conflicts

  1 p1 shares one speed
    0 p1–sea  sets the force
    I p1      sets the speed  independent store
    C west    sets the force  independent store

  0 p1–sea shares one force
    1 sea     sets the speed
    1 p1      sets the speed
    C float1  sets the force  independent store

  1 sea shares one speed
    0 p1–sea  sets the force
    0 sea–p2  sets the force
    Sf swell  sets the speed

  0 sea–p2 shares one force
    1 sea     sets the speed
    1 p2      sets the speed
    C float2  sets the force  independent store

  1 p2 shares one speed
    0 sea–p2  sets the force
    I p2      sets the speed  independent store

  """

test "lists two pontoons on one sea" with scenarios {
  with_tool(() => {
    expect run_command("- --text", input: sea_pair) == CommandResult { stdout: sea_pair_listing }
  })
}

fn failure(exit_code: u8, message: Str) -> CommandResult {
  CommandResult { exit_code, stderr: "bondgraph: {message}\n" }
}

test "each way to fail" with scenarios {
  with_tool(() => {
    expect run_command("- -o saved", input: "\nwave w m")
      == failure(1, "line 2: m hasn't been declared")
    expect read_file("saved") is none
    write_file("binary", [u8(255)])
    expect run_command("binary") == failure(1, "the model isn't UTF-8")
    expect run_command("x") == failure(2, "\"x\": no such file or folder")
    expect run_command("pair --folded").exit_code == 2
    expect run_command("pair -o ./pair") == failure(2, "--out would overwrite the model")
    expect read_file("pair") == pair
  })
}

const bridge_ending = "--out can't end in .bridge"

test "a piped model isn't replaced by its picture" with scenarios {
  model = "mass p 1.2e6\nspring float p ground 6e6\nwave swell p 8e5\n"
  listing = """
    Floating bridge
    2 independent energy stores, 0 dependent, 0 conflicts

    1 p shares one speed
      I p       sets the speed  independent store
      C float   sets the force  independent store
      Se swell  sets the force

    """
  with_tool(() => {
    write_file("m.bridge", model)
    expect run_command("- -o m.bridge", input: model) == failure(2, bridge_ending)
    expect run_command("m.bridge --text") == CommandResult { stdout: listing }
  })
}

test "nor is another model" with scenarios {
  with_tool(() => {
    write_file("a.bridge", pair)
    write_file("b.bridge", buoy)
    expect run_command("a.bridge -o b.bridge") == failure(2, bridge_ending)
    expect read_file("b.bridge") == buoy
  })
}

fn expect_response(asked: Str, model: Str, csv: Str) {
  with_tool(() => {
    expect run_command("- --response {asked}", input: model) == CommandResult { stdout: csv }
  })
}

const buoy = """
  mass p 1.2e6
  spring float p ground 6e6
  damper drag p ground 3e5
  wave swell p 8e5

  """

const buoy_response = """
  name,kind,travel_m,force_N,power_W
  p,mass,1.519e-1,1.125e5,0
  float,spring,1.519e-1,9.117e5,0
  drag,damper,1.519e-1,3.580e4,2.136e3
  swell,wave,1.519e-1,8.000e5,2.136e3

  """

test "one pontoon's response" with scenarios { expect_response("8", buoy, buoy_response) }

test "the response of bolted and moored pontoons on a swell" with scenarios {
  model = """
    title Two bolted pontoons and a moored one, on a swell
    anchor quay
    joint sea
    motion swell sea 0.4
    repeat 1 to 3
      mass p\{i} 1.2e6
      spring float\{i} p\{i} sea 6e6
      damper drag\{i} p\{i} sea 3e5
    end
    spring ramp quay p1 9e7
    strut bolt p1 p2
    spring deck p2 p3 4e7
    joint shackle
    spring line p3 shackle 2e6
    damper absorber shackle ground 5e5
    wave gust p3 -2e5

    """
  csv = """
    name,kind,travel_m,force_N,power_W
    swell,motion,2.865e-1,4.066e6,5.964e4
    p1,mass,4.960e-2,1.160e5,0
    float1,spring,2.369e-1,1.421e6,0
    drag1,damper,2.369e-1,9.923e4,1.641e4
    p2,mass,4.960e-2,1.160e5,0
    float2,spring,2.369e-1,1.421e6,0
    drag2,damper,2.369e-1,9.923e4,1.641e4
    p3,mass,8.437e-2,1.974e5,0
    float3,spring,2.022e-1,1.213e6,0
    drag3,damper,2.022e-1,8.470e4,1.196e4
    ramp,spring,4.960e-2,4.464e6,0
    bolt,strut,0,2.926e6,0
    deck,spring,3.492e-2,1.397e6,0
    line,spring,2.781e-2,5.561e4,0
    absorber,damper,7.966e-2,5.561e4,3.093e3
    gust,wave,8.437e-2,2.000e5,-1.177e4

    """
  expect_response("4.5", model, csv)
}

test "the response when only a part is in tune" with scenarios {
  model = """
    mass bob 1e5
    mass p 1.2e6
    spring tuner bob p 986960.4401089358
    spring float p ground 6e6
    wave swell p 8e5

    """
  csv = """
    name,kind,travel_m,force_N,power_W
    bob,mass,8.106e-1,8.000e5,0
    p,mass,0,0,0
    tuner,spring,8.106e-1,8.000e5,0
    float,spring,0,0,0
    swell,wave,0,8.000e5,0

    """
  expect_response("2", model, csv)
}

test "a force that's just a billionth of the largest is printed, and a smaller one isn't"
    with scenarios {
  model = "joint j\nstrut s j ground\nwave a j 7e5\nwave b j -7e-4\nwave c j 6.9e-4"
  rows = "s,strut,0,7.000e5,0\na,wave,0,7.000e5,0\nb,wave,0,7.000e-4,0\nc,wave,0,0,0\n"
  expect_response("1", model, "name,kind,travel_m,force_N,power_W\n" + rows)
}

test "saves a response, and --unfolded changes nothing in it" with scenarios {
  with_tool(() => {
    expect run_command("- --response 8 --unfolded -o saved", input: buoy)
      == CommandResult { stderr: "{stores(2)}\n" }
    expect read_file("saved") == buoy_response
    expect run_command("saved --response 8 -o saved")
      == failure(2, "--out would overwrite the model")
  })
}

fn expect_no_response(asked: Str, model: Str, message: Str) {
  with_tool(() => {
    expect run_command("- --response {asked}", input: model) == failure(1, message)
    expect run_command("- --response {asked} -o saved", input: model) == failure(1, message)
    expect read_file("saved") is none
  })
}

test "a response needs every value" with scenarios {
  model = """
    repeat 1 to 3
      mass p\{i} 1.2e6
      spring float\{i} p\{i} ground 6e6
    end
    strut bolt p1 p2
    spring hinge p2 p3
    wave swell p1

    """
  expect_no_response("8", model, "line 6: hinge has no value, and --response needs one")
}

const clashing = """
  mass p 1.2e6
  spring float p ground 6e6
  strut ramp ground p
  motion tide p 0.1

  """

test "a response needs a bridge with no conflict" with scenarios {
  (model, message) = each(
    (clashing, "conflict at 1-junction p: several links set the speed"),
    ("joint j\nwave w j 1", "conflict at 1-junction j: no link sets the speed"),
  )
  expect_no_response("8", model, message)
}

const resonant = """
  mass p 1e5
  spring float p ground 986960.4401089358
  wave swell p 8e5

  """

fn untrustworthy(seconds: Str) -> Text {
  "no trustworthy figures at {seconds} s: a resonance, a spring or damper so stiff that it should "
    + "be a strut, or values out of range"
}

test "a missing value is reported first, then a conflict, and then a resonance" with scenarios {
  conflict = "joint j\nmotion u j 1\nmotion v j 1\n"
  (more, message) = each(
    ("", untrustworthy("2.000")),
    (conflict, "conflict at 1-junction j: several links set the speed"),
    (
      conflict + "repeat 3 to 4\n\nmass q\{i}\nend",
      "line 9: q3 has no value, and --response needs one",
    ),
  )
  expect_no_response("2", resonant + more, message)
}

test "a very stiff spring isn't just called a resonance" with scenarios {
  model = """
    mass p 1.2e6
    mass q 1.2e6
    spring float p ground 6e6
    damper drag p ground 3e5
    spring weld p q 1e30
    wave swell q 8e5

    """
  expect_no_response("8", model, untrustworthy("8.000"))
}

test "whatever its cause, a refused period gets the same words, with its own seconds"
    with scenarios {
  (asked, seconds) = each(("0.25", "0.250"), ("2", "2.000"), ("37.125:40:1", "37.125"))
  frequency = math.tau / (seconds.to_float() else panic("it's a number"))
  model = each(
    "mass p 1\nspring k p ground {frequency * frequency}\nwave w p 1",
    "mass p 1\nmass q 1\ndamper d p ground 1\nspring k p q 1e30\nwave w q 1",
    "mass p 1\nmass q 1\nspring k p ground 1\ndamper d p q 1e30\nwave w q 1",
    "mass p 1e-300\nwave w p 1e300",
    "mass p 1e200\nwave w p 1e-200",
    "joint j\nmotion m j 5e-324",
  )
  expect_no_response(asked, model, untrustworthy(seconds))
}

test "a sweep says at which of its periods the figures can't be trusted" with scenarios {
  model = "mass p 1\nspring float p ground 9.869604401089358\nwave swell p 1\n"
  expect_no_response("1.5:2.5:0.5", model, untrustworthy("2.000"))
}

test "a bad period, or --text, is refused before the model is looked at" with scenarios {
  options = each(
    "--response",
    "--response 0",
    "--response -8",
    "--response 1e1",
    "--response 3:2:1",
    "--response 8 --text",
  )
  with_tool(() => {
    outcome = run_command("pair -o saved {options}")
    expect outcome.exit_code == 2 and outcome.stdout == "" and outcome.stderr.contains("--response")
    expect read_file("saved") is none
  })
}

const fjord: [u8] = embed "../examples/fjord.bridge"

test "a sweep of the fjord crossing" with scenarios {
  csv = """
    period_s,mass,travel_m,part,force_N,lost_W
    2.000,p6,3.295e-1,deck2,3.101e6,9.126e5
    2.100,p6,4.798e-1,deck1,4.532e6,1.813e6
    2.200,p6,7.678e-1,deck1,7.595e6,4.340e6
    2.300,p6,1.187e0,west_ramp,1.246e7,9.700e6
    2.400,p6,1.033e0,west_ramp,1.167e7,6.869e6
    2.500,p6,7.012e-1,west_ramp,8.406e6,2.959e6
    2.600,p6,5.171e-1,west_ramp,6.509e6,1.507e6

    """
  expect_response("2:2.6:0.1", fjord.utf8_lossy(), csv)
}

test "a sweep names the earliest of those that print alike, or nobody" with scenarios {
  (model, row) = each(
    (
      "mass a 1\nmass b 1\nmass c 1\nmotion u a 0.9\nmotion v b 1\nmotion w c 1.00001",
      "b,1.592e-1,,,0",
    ),
    (
      "joint j\nwave w j 2.00001\nspring k j ground 1\njoint i\nwave v i 2.0001\nstrut s i ground",
      ",,k,2.000e0,0",
    ),
    ("mass a 1\nmass b 1\nwave w b 1e-12\njoint j\nmotion u j 1", "a,0,,,0"),
    ("joint j\nmotion u j 2\ndamper d j ground 3\ndamper e j ground 4", ",,e,8.000e0,1.400e1"),
  )
  expect_response("1:1:1", model, "period_s,mass,travel_m,part,force_N,lost_W\n1.000,{row}\n")
}

test "a sweep through resonances prints nothing, and names the first" with scenarios {
  slower = each("", "mass q 1e5\nspring l q ground 631654.6816697189\nwave v q 1")
  expect_no_response("1.5:2.5:0.5", resonant + slower, untrustworthy("2.000"))
}

const undamped_buoy = """
  mass p 1.2e6
  spring float p ground 6e6
  damper drag p ground 0
  wave swell p 8e5

  """

test "lists a damper of 0" with scenarios {
  listing = """
    Floating bridge
    2 independent energy stores, 0 dependent, 0 conflicts

    1 p shares one speed
      I p       sets the speed  independent store
      C float   sets the force  independent store
      R drag    sets the force
      Se swell  sets the force

    """
  with_tool(() => {
    expect run_command("- --text", input: undamped_buoy) == CommandResult { stdout: listing }
  })
}

test "draws a damper of 0 as an R, with its name and its value" with scenarios {
  model = undamped_buoy.replace("ground 0", "ground {each("0", "0.0", "0e5", "-0")}")
  with_tool(() => {
    expect_legible(model, stores(2))
    saved = reading.read_svg(read_file("out.svg") else panic("the picture wasn't saved"))
    expect saved.symbols.filter(symbol => symbol.letter == "R").map(symbol => symbol.caption)
      == [["drag", "0 N·s/m"]]
  })
}

test "a negative damper and a spring of 0 are mistakes" with scenarios {
  (lines, message) = each(
    ("spring float p ground 6e6\ndamper drag p ground -3e5", "a damper's value can't be below 0"),
    ("damper drag p ground 0\nspring float p ground 0", "a spring's value has to be above 0"),
  )
  with_tool(() => {
    expect run_command("- --text", input: "mass p 1.2e6\n{lines}\n")
      == failure(1, "line 3: {message}")
  })
}

test "a damper of 0 has its row, with its travel and no force or power" with scenarios {
  csv = """
    name,kind,travel_m,force_N,power_W
    p,mass,1.521e-1,1.126e5,0
    float,spring,1.521e-1,9.126e5,0
    drag,damper,1.521e-1,0,0
    swell,wave,1.521e-1,8.000e5,0

    """
  expect_response("8", undamped_buoy, csv)
}

test "dampers of 0 beside one that's still on" with scenarios {
  model = """
    joint sea
    motion swell sea 0.4
    mass p 1.2e6
    mass q 9e5
    spring floatp p sea 6e6
    damper dragp p sea 3e5
    spring floatq q sea 6e6
    damper dragq q sea -0
    spring deck p q 4e7
    damper loss p q 0.0

    """
  csv = """
    name,kind,travel_m,force_N,power_W
    swell,motion,2.865e-1,1.780e6,6.557e3
    p,mass,4.361e-1,1.020e6,0
    q,mass,4.331e-1,7.599e5,0
    floatp,spring,1.497e-1,8.985e5,0
    dragp,damper,1.497e-1,6.273e4,6.557e3
    floatq,spring,1.467e-1,8.803e5,0
    dragq,damper,1.467e-1,0,0
    deck,spring,3.091e-3,1.236e5,0
    loss,damper,3.091e-3,0,0

    """
  expect_response("4.5", model, csv)
}

test "a sweep of the fjord crossing, with its dampers at 0" with scenarios {
  csv = """
    period_s,mass,travel_m,part,force_N,lost_W
    2.000,p6,3.457e-1,deck2,3.250e6,0
    2.200,p6,1.015e0,deck1,1.002e7,0
    2.400,p6,1.820e0,west_ramp,2.047e7,0
    2.600,p6,5.605e-1,west_ramp,7.034e6,0

    """
  expect_response("2:2.6:0.2", fjord.utf8_lossy().replace("3e5", "0").replace("1e5", "0e5"), csv)
}

test "a damper of 0 doesn't damp a resonance" with scenarios {
  expect_no_response("2", resonant + "damper drag p ground 0\n", untrustworthy("2.000"))
}

test "an undamped resonance that nothing excites gets its answer" with scenarios {
  model = """
    mass p 1.2e6
    spring float p ground 6e6
    wave swell p 8e5
    mass buoy 1e5
    spring tether buoy ground 986960.4401089358
    damper drag buoy ground 0

    """
  csv = """
    name,kind,travel_m,force_N,power_W
    p,mass,1.369e-1,1.621e6,0
    float,spring,1.369e-1,8.214e5,0
    swell,wave,1.369e-1,8.000e5,0
    buoy,mass,0,0,0
    tether,spring,0,0,0
    drag,damper,0,0,0

    """
  expect_response("2", model, csv)
}

test "a damper of 0 may move in a bridge that has no force at all" with scenarios {
  model = "joint sea\nmotion u sea 1\njoint j\nspring k sea j 5\ndamper d j ground 0"
  rows = "u,motion,1.592e-1,0,0\nk,spring,0,0,0\nd,damper,1.592e-1,0,0\n"
  expect_response("1", model, "name,kind,travel_m,force_N,power_W\n" + rows)
}

test "a sweep can name a damper of 0" with scenarios {
  model = "mass p 1\nmotion u p 1\ndamper d p ground 0"
  csv = "period_s,mass,travel_m,part,force_N,lost_W\n1.000,p,1.592e-1,d,0,0\n"
  expect_response("1:1:1", model, csv)
}

test "there's no response for a damper with no value, or a joint that only dampers of 0 hold"
    with scenarios {
  (more, message) = each(
    ("damper d p ground", "line 5: d has no value, and --response needs one"),
    (
      "joint j\ndamper d p j 0\ndamper e j ground 0",
      "conflict at 0-junction p–j: several links set the force",
    ),
  )
  expect_no_response("8", undamped_buoy + more, message)
}
