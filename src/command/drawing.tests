// The pictures that the command draws.
import server/scenarios { CommandResult, read_file, run_command, write_file }
import ../legibility
import ../main { stores, undamped_buoy, with_tool }
import ../reading { Drawing }
import ../samples { model_of }

// The picture of a model, up to its legend, which has symbols of its own.
fn printed_svg(arguments: Str, model: Str) -> Text {
  outcome = run_command(arguments, input: model)
  expect outcome.exit_code == 0
  outcome.stdout.cut_text("<g class='legend'>").0
}

// The picture that the command saves, once it and the counts beside it have been checked.
fn saved_drawing(model: Str, summary: Str, is_folded: Bool = true) -> Drawing {
  write_file("model.bridge", model)
  flag = if is_folded { "" } else { " --unfolded" }
  expect run_command("model.bridge{flag} -o out.svg") == CommandResult { stderr: "{summary}\n" }
  svg = read_file("out.svg") else panic("the picture wasn't saved")
  legibility.checked(svg, model_of(model), is_folded)
}

// The counts on a picture's frames and on its links, and its pontoons.
fn counts_and_pontoons(drawing: Drawing) -> (List<Int>, List<Int>, List<Text>) {
  (
    drawing.frames.map(frame => frame.copies),
    drawing.lines.filter_map(line => line.copies),
    drawing.symbols.filter(symbol => symbol.letter == "I").map(symbol => symbol.name),
  )
}

// Whole pictures.

const five_on_a_sea: [u8] = embed "golden/five_on_a_sea.svg"

test "five pontoons on a sea get just this picture, byte for byte" with scenarios {
  model = """
    joint sea
    motion swell sea 0.4
    repeat 1 to 5
    mass p\{i} 1.2e6
    spring float\{i} p\{i} sea 6e6
    end
    repeat 2 to 5
    spring deck\{i} p\{i-1} p\{i} 4e7
    end

    """
  with_tool(() => {
    expect run_command("-", input: model) == CommandResult { stdout: five_on_a_sea.utf8_lossy() }
  })
}

const pair_model: [u8] = embed "../../examples/pair.bridge"
const pair_picture: [u8] = embed "../../examples/pair.svg"
const fjord_model: [u8] = embed "../../examples/fjord.bridge"
const fjord_picture: [u8] = embed "../../examples/fjord.svg"

test "the pictures in README.md are the ones that their models get" with scenarios {
  (model, svg, store_count) = each((pair_model, pair_picture, 3), (fjord_model, fjord_picture, 37))
  with_tool(() => {
    _ = saved_drawing(model.utf8_lossy(), stores(store_count))
    expect read_file("out.svg") == svg.utf8_lossy()
  })
}

// Symbols and links.

test "--unfolded draws every section" with scenarios {
  with_tool(() => {
    svg = printed_svg("- --unfolded", samples.chain(9))
    expect svg.count("class='component independent'") == 17 and svg.count("class='link'") == 33
    expect not svg.contains("class='fold'")
  })
}

test "marks conflicts and dependent stores, and escapes the title" with scenarios {
  with_tool(() => {
    svg = printed_svg("-", "title <a> & b\nmass m\nmotion u m\nmotion v m\nmass n")
    expect svg.count("class='junction conflict'") == 1
      and svg.count("class='component dependent'") == 1
    expect svg.contains(">Conflict at 1-junction m: several links set the speed<")
    expect svg.contains("&lt;a&gt; &amp; b") and not svg.contains("<a>")
  })
}

test "draws a damper of 0 as an R, with its name and its value" with scenarios {
  model = undamped_buoy.replace("ground 0", "ground {each("0", "0.0", "0e5", "-0")}")
  with_tool(() => {
    saved = saved_drawing(model, stores(2))
    expect saved.symbols.filter(symbol => symbol.letter == "R").map(symbol => symbol.caption)
      == [["drag", "0 N·s/m"]]
  })
}

test "links reach their junctions when pontoons ride on one sea" with scenarios {
  (count, store_count) = each((4, 13), (12, 37))
  with_tool(() => {
    _ = saved_drawing(samples.on_one_sea(count), stores(store_count))
  })
}

test "links reach a pontoon with two moorings" with scenarios {
  with_tool(() => { _ = saved_drawing(samples.moored(2), stores(41)) })
}

test "links reach a pontoon with four moorings, unfolded" with scenarios {
  with_tool(() => {
    _ = saved_drawing(samples.moored(4), stores(57), is_folded: false)
  })
}

test "a tower's stays keep clear of the components that they pass" with scenarios {
  with_tool(() => { _ = saved_drawing(samples.stayed(6), stores(27)) })
}

test "links reach a sea that two motions contest" with scenarios {
  summary = "10 independent energy stores, 0 dependent, 1 conflict (so the counts are provisional)"
  with_tool(() => {
    _ = saved_drawing(samples.on_one_sea(3) + "motion tide sea\n", summary)
  })
}

// Folds.

test "draws repeated sections once, and counts all of their stores" with scenarios {
  with_tool(() => {
    svg = printed_svg("-", samples.chain(9))
    expect svg.contains(">17 independent energy stores, 0 dependent, 0 conflicts<")
    expect svg.contains(">× 7<") and svg.count("class='pontoon'") == 3
    expect svg.count("class='link'") == 9
  })
}

test "a braced deck is drawn with no more pontoons than it needs" with scenarios {
  (count, span, store_count, copies, drawn) = each((59, 10, 166, 3, 33), (26, 3, 74, 5, 10))
  model = """
    repeat 1 to {count}
      mass p\{i} 1.2e6
    end
    repeat 1 to {count - 1}
      spring deck\{i} p\{i} p\{i+1} 4e7
    end
    repeat 1 to {count - span}
      spring brace\{i} p\{i} p\{i+{span}} 1e6
    end

    """
  with_tool(() => {
    saved = saved_drawing(model, stores(store_count))
    (frames, _, pontoons) = counts_and_pontoons(saved)
    expect frames == [copies] and pontoons.size == drawn
  })
}

test "a hundred pontoons on one sea are drawn as three" with scenarios {
  with_tool(() => {
    saved = saved_drawing(samples.on_one_sea(100), stores(301))
    expect counts_and_pontoons(saved) == ([98], [98], ["p1", "p2", "p100"])
  })
}

const two_seas = """
  joint inner
  motion chop inner
  joint outer
  motion swell outer
  repeat 1 to 12
  mass p\{i}
  end
  repeat 1 to 6
  spring float\{i} p\{i} inner
  damper drag\{i} p\{i} inner
  end
  repeat 7 to 12
  spring float\{i} p\{i} outer
  damper drag\{i} p\{i} outer
  end

  """

test "pontoons on an inner and an outer sea fold apart" with scenarios {
  with_tool(() => {
    saved = saved_drawing(two_seas + samples.deck(12), stores(37))
    expect counts_and_pontoons(saved) == ([5, 5], [5, 5], ["p1", "p2", "p7", "p12"])
  })
}

const one_stiff_float = """
  joint sea
  motion swell sea
  repeat 1 to 12
  mass p\{i} 1.2e6
  end
  repeat 1 to 5
  spring float\{i} p\{i} sea 6e6
  end
  spring float6 p6 sea 9e6
  repeat 7 to 12
  spring float\{i} p\{i} sea 6e6
  end

  """

test "a pontoon with a stiffer float stands between two folds" with scenarios {
  with_tool(() => {
    saved = saved_drawing(one_stiff_float + samples.deck(12), stores(37))
    expect counts_and_pontoons(saved) == ([4, 5], [4, 5], ["p1", "p2", "p6", "p7", "p12"])
  })
}

test "a contested sea is drawn once, however many pontoons are folded on it" with scenarios {
  model = samples.on_one_sea(12).replace("swell sea\n", "swell sea\nmotion tide sea\n")
  summary = "37 independent energy stores, 0 dependent, 1 conflict (so the counts are provisional)"
  with_tool(() => {
    saved = saved_drawing(model, summary)
    expect counts_and_pontoons(saved) == ([10], [10], ["p1", "p2", "p12"])
    expect read_file("out.svg")?.count("class='junction conflict'") == 1
  })
}

const sea_for_each_pair = """
  repeat 1 to 6
  joint sea\{i}
  motion swell\{i} sea\{i}
  mass port\{i}
  mass star\{i}
  spring left\{i} port\{i} sea\{i}
  spring right\{i} star\{i} sea\{i}
  spring beam\{i} port\{i} star\{i}
  end
  """

test "pairs that each have a sea fold along with it" with scenarios {
  with_tool(() => {
    saved = saved_drawing(sea_for_each_pair, stores(30))
    expect counts_and_pontoons(saved) == ([6], [], ["port1", "star1"])
  })
}
