// The figures that --response prints. The bridges that get none are in refusals.tests.
import server/scenarios { CommandResult, run_command }
import ../main { buoy, buoy_response, undamped_buoy, with_tool }

fn expect_response(asked: Str, model: Str, csv: Str) {
  with_tool(() => {
    expect run_command("- --response {asked}", input: model) == CommandResult { stdout: csv }
  })
}

// One period.

test "one pontoon's response" with scenarios { expect_response("8", buoy, buoy_response) }

test "the response of bolted and moored pontoons on a swell" with scenarios {
  model = """
    title Two bolted pontoons and a moored one, on a swell
    anchor quay
    joint sea
    motion swell sea 0.4
    repeat 1 to 3
      mass p\{i} 1.2e6
      spring float\{i} p\{i} sea 6e6
      damper drag\{i} p\{i} sea 3e5
    end
    spring ramp quay p1 9e7
    strut bolt p1 p2
    spring deck p2 p3 4e7
    joint shackle
    spring line p3 shackle 2e6
    damper absorber shackle ground 5e5
    wave gust p3 -2e5

    """
  csv = """
    name,kind,travel_m,force_N,power_W
    swell,motion,2.865e-1,4.066e6,5.964e4
    p1,mass,4.960e-2,1.160e5,0
    float1,spring,2.369e-1,1.421e6,0
    drag1,damper,2.369e-1,9.923e4,1.641e4
    p2,mass,4.960e-2,1.160e5,0
    float2,spring,2.369e-1,1.421e6,0
    drag2,damper,2.369e-1,9.923e4,1.641e4
    p3,mass,8.437e-2,1.974e5,0
    float3,spring,2.022e-1,1.213e6,0
    drag3,damper,2.022e-1,8.470e4,1.196e4
    ramp,spring,4.960e-2,4.464e6,0
    bolt,strut,0,2.926e6,0
    deck,spring,3.492e-2,1.397e6,0
    line,spring,2.781e-2,5.561e4,0
    absorber,damper,7.966e-2,5.561e4,3.093e3
    gust,wave,8.437e-2,2.000e5,-1.177e4

    """
  expect_response("4.5", model, csv)
}

test "the response when only a part is in tune" with scenarios {
  model = """
    mass bob 1e5
    mass p 1.2e6
    spring tuner bob p 986960.4401089358
    spring float p ground 6e6
    wave swell p 8e5

    """
  csv = """
    name,kind,travel_m,force_N,power_W
    bob,mass,8.106e-1,8.000e5,0
    p,mass,0,0,0
    tuner,spring,8.106e-1,8.000e5,0
    float,spring,0,0,0
    swell,wave,0,8.000e5,0

    """
  expect_response("2", model, csv)
}

test "an undamped resonance that nothing excites gets its answer" with scenarios {
  model = """
    mass p 1.2e6
    spring float p ground 6e6
    wave swell p 8e5
    mass buoy 1e5
    spring tether buoy ground 986960.4401089358
    damper drag buoy ground 0

    """
  csv = """
    name,kind,travel_m,force_N,power_W
    p,mass,1.369e-1,1.621e6,0
    float,spring,1.369e-1,8.214e5,0
    swell,wave,1.369e-1,8.000e5,0
    buoy,mass,0,0,0
    tether,spring,0,0,0
    drag,damper,0,0,0

    """
  expect_response("2", model, csv)
}

test "a force that's just a billionth of the largest is printed, and a smaller one isn't"
    with scenarios {
  model = "joint j\nstrut s j ground\nwave a j 7e5\nwave b j -7e-4\nwave c j 6.9e-4"
  rows = "s,strut,0,7.000e5,0\na,wave,0,7.000e5,0\nb,wave,0,7.000e-4,0\nc,wave,0,0,0\n"
  expect_response("1", model, "name,kind,travel_m,force_N,power_W\n" + rows)
}

test "a damper of 0 has its row, with its travel and no force or power" with scenarios {
  csv = """
    name,kind,travel_m,force_N,power_W
    p,mass,1.521e-1,1.126e5,0
    float,spring,1.521e-1,9.126e5,0
    drag,damper,1.521e-1,0,0
    swell,wave,1.521e-1,8.000e5,0

    """
  expect_response("8", undamped_buoy, csv)
}

test "the response with dampers of 0 beside one that's still on" with scenarios {
  model = """
    joint sea
    motion swell sea 0.4
    mass p 1.2e6
    mass q 9e5
    spring floatp p sea 6e6
    damper dragp p sea 3e5
    spring floatq q sea 6e6
    damper dragq q sea -0
    spring deck p q 4e7
    damper loss p q 0.0

    """
  csv = """
    name,kind,travel_m,force_N,power_W
    swell,motion,2.865e-1,1.780e6,6.557e3
    p,mass,4.361e-1,1.020e6,0
    q,mass,4.331e-1,7.599e5,0
    floatp,spring,1.497e-1,8.985e5,0
    dragp,damper,1.497e-1,6.273e4,6.557e3
    floatq,spring,1.467e-1,8.803e5,0
    dragq,damper,1.467e-1,0,0
    deck,spring,3.091e-3,1.236e5,0
    loss,damper,3.091e-3,0,0

    """
  expect_response("4.5", model, csv)
}

test "a damper of 0 may move in a bridge that has no force at all" with scenarios {
  model = "joint sea\nmotion u sea 1\njoint j\nspring k sea j 5\ndamper d j ground 0"
  rows = "u,motion,1.592e-1,0,0\nk,spring,0,0,0\nd,damper,1.592e-1,0,0\n"
  expect_response("1", model, "name,kind,travel_m,force_N,power_W\n" + rows)
}

// Sweeps.

const fjord: [u8] = embed "../../examples/fjord.bridge"

test "a sweep of the fjord crossing" with scenarios {
  csv = """
    period_s,mass,travel_m,part,force_N,lost_W
    2.000,p6,3.295e-1,deck2,3.101e6,9.126e5
    2.100,p6,4.798e-1,deck1,4.532e6,1.813e6
    2.200,p6,7.678e-1,deck1,7.595e6,4.340e6
    2.300,p6,1.187e0,west_ramp,1.246e7,9.700e6
    2.400,p6,1.033e0,west_ramp,1.167e7,6.869e6
    2.500,p6,7.012e-1,west_ramp,8.406e6,2.959e6
    2.600,p6,5.171e-1,west_ramp,6.509e6,1.507e6

    """
  expect_response("2:2.6:0.1", fjord.utf8_lossy(), csv)
}

test "a sweep of the fjord crossing, with its dampers at 0" with scenarios {
  csv = """
    period_s,mass,travel_m,part,force_N,lost_W
    2.000,p6,3.457e-1,deck2,3.250e6,0
    2.200,p6,1.015e0,deck1,1.002e7,0
    2.400,p6,1.820e0,west_ramp,2.047e7,0
    2.600,p6,5.605e-1,west_ramp,7.034e6,0

    """
  expect_response("2:2.6:0.2", fjord.utf8_lossy().replace("3e5", "0").replace("1e5", "0e5"), csv)
}

test "a sweep names the earliest component of those that print alike, or none" with scenarios {
  (model, row) = each(
    (
      "mass a 1\nmass b 1\nmass c 1\nmotion u a 0.9\nmotion v b 1\nmotion w c 1.00001",
      "b,1.592e-1,,,0",
    ),
    (
      "joint j\nwave w j 2.00001\nspring k j ground 1\njoint i\nwave v i 2.0001\nstrut s i ground",
      ",,k,2.000e0,0",
    ),
    ("mass a 1\nmass b 1\nwave w b 1e-12\njoint j\nmotion u j 1", "a,0,,,0"),
    ("joint j\nmotion u j 2\ndamper d j ground 3\ndamper e j ground 4", ",,e,8.000e0,1.400e1"),
  )
  expect_response("1:1:1", model, "period_s,mass,travel_m,part,force_N,lost_W\n1.000,{row}\n")
}

test "a sweep of a bridge with no mass leaves the mass's cells empty" with scenarios {
  model = "joint sea\nmotion swell sea 0.5\ndamper d sea ground 4e5\nspring k sea ground 6e5\n"
  csv = """
    period_s,mass,travel_m,part,force_N,lost_W
    2.000,,,d,2.000e5,5.000e4
    4.000,,,d,2.000e5,5.000e4
    6.000,,,k,2.865e5,5.000e4

    """
  expect_response("2:7:2", model, csv)
}

test "a sweep can name a damper of 0" with scenarios {
  model = "mass p 1\nmotion u p 1\ndamper d p ground 0"
  csv = "period_s,mass,travel_m,part,force_N,lost_W\n1.000,p,1.592e-1,d,0,0\n"
  expect_response("1:1:1", model, csv)
}
