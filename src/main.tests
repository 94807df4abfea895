// What the tests in command/ share. They run the real main on a simulated machine, and have a file
// for each topic: drawing, listing, response, saving and refusals.
import server/scenarios { CommandResult }

pub fn with_tool(scene: fn()) {
  scenarios.run(main, autostart: false, files: [("pair", pair)], scene)
}

pub fn failure(exit_code: u8, message: Str) -> CommandResult {
  CommandResult { exit_code, stderr: "bondgraph: {message}\n" }
}

pub fn stores(count: Int) -> Text {
  "{count} independent energy stores, 0 dependent, 0 conflicts"
}

pub const pair = "title Pair\nmass a\nmass b\nstrut s a b\n"

pub const pair_listing = """
  Pair
  1 independent energy store, 1 dependent, 0 conflicts

  1 a shares one speed
    0 a–b  sets the force
    I a    sets the speed  independent store

  0 a–b shares one force
    1 a   sets the speed
    1 b   sets the force
    Sf s  sets the speed

  1 b shares one speed
    0 a–b  sets the speed
    I b    sets the force  dependent store

  """

pub const buoy = """
  mass p 1.2e6
  spring float p ground 6e6
  damper drag p ground 3e5
  wave swell p 8e5

  """

pub const buoy_response = """
  name,kind,travel_m,force_N,power_W
  p,mass,1.519e-1,1.125e5,0
  float,spring,1.519e-1,9.117e5,0
  drag,damper,1.519e-1,3.580e4,2.136e3
  swell,wave,1.519e-1,8.000e5,2.136e3

  """

pub const undamped_buoy = """
  mass p 1.2e6
  spring float p ground 6e6
  damper drag p ground 0
  wave swell p 8e5

  """
