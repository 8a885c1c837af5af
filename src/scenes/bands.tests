// The `bands` command.
import server/scenarios { CommandResult, run_command, write_file }
import ../main { with_tool }
import ../samples { stalling }
import ./texts { not_a_load, replaced, steep }

const usage = "fan-curve: type bands for all loads, or bands LOW HIGH with the lower load first, as in bands 150 350\n"

test "bands divides all loads of the example curve" with scenarios {
  with_tool(() => {
    write_file("fan.curve", stalling)
    expect run_command("fan.curve", input: "bands\n") == CommandResult {
      stdout: """
        load < 40 W: no equilibrium, cooling is above the load
        40 <= load < 100 W: 1 equilibrium, stable
        100 <= load <= 130 W: several equilibria, WARNING: the cabinet could hunt between them
          35 to 45: cooling falls from 130 to 100 W, duty 40 to 60
        130 < load < 160 W: 1 equilibrium, stable
        load = 160 W: 1 equilibrium, not stable
        160 < load <= 300 W: 1 equilibrium, stable
        load > 300 W: no equilibrium, cooling is below the load

        """,
    }
  })
}

test "bands finds a narrow band that hunts, and a typed load agrees" with scenarios {
  with_tool(() => {
    write_file(
      "fan.curve",
      "25 20 60\n30 30 110\n35 30 135\n40 55 240\n44 70 228\n48 85 310\n55 100 420\n",
    )
    expect run_command("fan.curve", input: "bands 150 350\n228\n") == CommandResult {
      stdout: """
        150 <= load < 228 W: 1 equilibrium, stable
        228 <= load <= 240 W: several equilibria, WARNING: the cabinet could hunt between them
          40 to 44: cooling falls from 240 to 228 W, duty 55 to 70
        240 < load <= 350 W: 1 equilibrium, stable
        228 W: 2 equilibria, WARNING: the cabinet could hunt between them
          276/7 (~39.43): stable, cooling rises
          44: not stable, cooling dips

        """,
    }
  })
}

test "bands are cut to the range before their stretches are chosen" with scenarios {
  with_tool(() => {
    write_file(
      "fan.curve",
      "10 10 0\n20 20 100\n25 25 80\n30 30 50\n40 40 150\n45 50 120\n50 60 120\n55 70 100\n70 100 300\n",
    )
    expect run_command("fan.curve", input: "bands\n") == CommandResult {
      stdout: """
        load < 0 W: no equilibrium, cooling is above the load
        0 <= load < 50 W: 1 equilibrium, stable
        50 <= load <= 150 W: several equilibria, WARNING: the cabinet could hunt between them
          20 to 30: cooling falls from 100 to 50 W, duty 20 to 30
          40 to 45: cooling falls from 150 to 120 W, duty 40 to 50
          50 to 55: cooling falls from 120 to 100 W, duty 60 to 70
        150 < load <= 300 W: 1 equilibrium, stable
        load > 300 W: no equilibrium, cooling is below the load

        """,
    }

    expect run_command("fan.curve", input: "bands 101 119\nbands 100 100\n  bands\t150   400 \n")
      == CommandResult {
        stdout: """
          101 <= load <= 119 W: several equilibria, WARNING: the cabinet could hunt between them
            50 to 55: cooling falls from 120 to 100 W, duty 60 to 70
          load = 100 W: several equilibria, WARNING: the cabinet could hunt between them
            20 to 30: cooling falls from 100 to 50 W, duty 20 to 30
            50 to 55: cooling falls from 120 to 100 W, duty 60 to 70
          load = 150 W: several equilibria, WARNING: the cabinet could hunt between them
            40 to 45: cooling falls from 150 to 120 W, duty 40 to 50
          150 < load <= 300 W: 1 equilibrium, stable
          300 < load <= 400 W: no equilibrium, cooling is below the load

          """,
      }
  })
}

test "a stretch may be under several bands, and its watts and duty are decimals" with scenarios {
  with_tool(() => {
    write_file("fan.curve", "20 20 290\n25 30 300\n40 50.5 97.5\n121/3 60 110\n")
    expect run_command("fan.curve", input: "bands\n") == CommandResult {
      stdout: """
        load < 97.5 W: no equilibrium, cooling is above the load
        load = 97.5 W: 1 equilibrium, not stable
        97.5 < load <= 110 W: several equilibria, WARNING: the cabinet could hunt between them
          25 to 40: cooling falls from 300 to 97.5 W, duty 30 to 50.5
        110 < load < 290 W: 1 equilibrium, not stable
        290 <= load < 300 W: several equilibria, WARNING: the cabinet could hunt between them
          25 to 40: cooling falls from 300 to 97.5 W, duty 30 to 50.5
        load = 300 W: 1 equilibrium, not stable
        load > 300 W: no equilibrium, cooling is below the load

        """,
    }
  })
}

test "a curve that's flat or only falls has bands, and nothing to blame" with scenarios {
  with_tool(() => {
    write_file("fan.curve", "20 0 50\n30 100 50\n")
    expect run_command("fan.curve", input: "bands\nbands -1/3 50.0\n") == CommandResult {
      stdout: """
        load < 50 W: no equilibrium, cooling is above the load
        load = 50 W: 1 equilibrium, not stable
        load > 50 W: no equilibrium, cooling is below the load
        -1/3 (~-0.33) <= load < 50 W: no equilibrium, cooling is above the load
        load = 50 W: 1 equilibrium, not stable

        """,
    }

    write_file("fan.curve", "20 20 200\n30 40 150\n40 60 150\n50 80 90\n")
    expect run_command("fan.curve", input: "bands\n") == CommandResult {
      stdout: """
        load < 90 W: no equilibrium, cooling is above the load
        90 <= load <= 200 W: 1 equilibrium, not stable
        load > 200 W: no equilibrium, cooling is below the load

        """,
    }
  })
}

test "a load that matches two flat stretches hunts, and is in that band" with scenarios {
  with_tool(() => {
    write_file("fan.curve", "10 10 50\n20 20 50\n30 30 50\n40 40 70\n50 50 50\n60 60 50\n")
    expect run_command("fan.curve", input: "50\nbands\n") == CommandResult {
      stdout: """
        50 W: 2 equilibria, WARNING: the cabinet could hunt between them
          10 to 30: not stable, cooling is flat
          50 to 60: not stable, cooling is flat
        load < 50 W: no equilibrium, cooling is above the load
        50 <= load < 70 W: several equilibria, WARNING: the cabinet could hunt between them
          40 to 50: cooling falls from 70 to 50 W, duty 40 to 50
        load = 70 W: 1 equilibrium, not stable
        load > 70 W: no equilibrium, cooling is below the load

        """,
    }
  })
}

test "a bad range is refused with the usage, and the next line is still answered" with scenarios {
  with_tool(() => {
    write_file("fan.curve", stalling)
    input = "bands 200 100\nbands 100\nbands 1 x\nbands 1 2 3\nbands 50 60\n"
    expect run_command("fan.curve", input) == CommandResult {
      exit_code: 1,
      stdout: "50 <= load <= 60 W: 1 equilibrium, stable\n",
      stderr: usage.repeat(4),
    }

    for range in ["x 1", "1/0 2", "1\r2", "1\u{c}2", "1/3 0.333", "9".repeat(2000)] {
      expect run_command("fan.curve", input: "bands {range}\n")
        == CommandResult { exit_code: 1, stderr: usage }
    }

    expect run_command("fan.curve", input: "bands1 2\n")
      == CommandResult { exit_code: 1, stderr: not_a_load("bands1 2") }
  })
}

test "bands is for the curve in use" with scenarios {
  with_tool(() => {
    write_file("typed", steep)
    expect run_command("fan.curve", input: "bands 300 300\nedit\ny\nbands 300 300\n")
      == CommandResult {
        stdout: "load = 300 W: no equilibrium, cooling is below the load\n{replaced}load = 300 W: 1 equilibrium, stable\n",
      }
  })
}
