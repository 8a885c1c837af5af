// Which figures are written as decimals, and which are rounded.
import server/scenarios { CommandResult, run_command, write_file }
import ../main { with_tool }
import ../samples { stalling }

test "measurements that are decimals come back as decimals" with scenarios {
  with_tool(() => {
    write_file(
      "fan.curve",
      "25 20 60.2\n30 30 110.7\n35 30 135.1\n40 55.5 240.1\n44 70.5 228.4\n48 85 310.9\n55 100 420.3\n",
    )
    input = "bands\n231.7\n"
    expect run_command("fan.curve", input) == CommandResult {
      stdout: """
        load < 60.2 W: no equilibrium, cooling is above the load
        60.2 <= load < 228.4 W: 1 equilibrium, stable
        228.4 <= load <= 240.1 W: several equilibria, WARNING: the cabinet could hunt between them
          40 to 44: cooling falls from 240.1 to 228.4 W, duty 55.5 to 70.5
        240.1 < load <= 420.3 W: 1 equilibrium, stable
        load > 420.3 W: no equilibrium, cooling is below the load
        231.7 W: 3 equilibria, WARNING: the cabinet could hunt between them
          198/5 (~39.60): stable, cooling rises
          1672/39 (~42.87): not stable, cooling falls
          1104/25 (~44.16): stable, cooling rises

        """,
    }
  })
}

test "a load is written by its value, however it was typed" with scenarios {
  with_tool(() => {
    write_file("fan.curve", stalling)
    input = "97.50\n195/2\n160.0\n.25\n-0.50\n-0.0\n300.05\n220/3\n12345678901234567890123.40\n"
    expect run_command("fan.curve", input) == CommandResult {
      stdout: """
        97.5 W: 1 equilibrium
          355/12 (~29.58): stable, cooling rises
        97.5 W: 1 equilibrium
          355/12 (~29.58): stable, cooling rises
        160 W: 1 equilibrium
          50 to 60: not stable, cooling is flat
        0.25 W: no equilibrium, cooling is above the load on the whole curve
        -0.5 W: no equilibrium, cooling is above the load on the whole curve
        0 W: no equilibrium, cooling is above the load on the whole curve
        300.05 W: no equilibrium, cooling is below the load on the whole curve
        220/3 W: 1 equilibrium
          230/9 (~25.56): stable, cooling rises
        12345678901234567890123.4 W: no equilibrium, cooling is below the load on the whole curve

        """,
    }
  })
}

test "a load is only rounded if it has no equilibrium, and stays clear of the curve"
    with scenarios {
  with_tool(() => {
    write_file("fan.curve", stalling)
    input = "300.126\n300.004\n39.995\n-0.004\n1000/3\n99.999\n"
    expect run_command("fan.curve", input) == CommandResult {
      stdout: """
        300.13 W: no equilibrium, cooling is below the load on the whole curve
        300.004 W: no equilibrium, cooling is below the load on the whole curve
        39.995 W: no equilibrium, cooling is above the load on the whole curve
        0 W: no equilibrium, cooling is above the load on the whole curve
        1000/3 W: no equilibrium, cooling is below the load on the whole curve
        99.999 W: 1 equilibrium
          179999/6000 (~30.00): stable, cooling rises

        """,
    }
  })
}

test "the ends of a range are decimals too" with scenarios {
  with_tool(() => {
    write_file("fan.curve", stalling)
    input = "bands 99.50 521/4\nbands 160.10 160.1\nbands -.05 40.00\n"
    expect run_command("fan.curve", input) == CommandResult {
      stdout: """
        99.5 <= load < 100 W: 1 equilibrium, stable
        100 <= load <= 130 W: several equilibria, WARNING: the cabinet could hunt between them
          35 to 45: cooling falls from 130 to 100 W, duty 40 to 60
        130 < load <= 130.25 W: 1 equilibrium, stable
        load = 160.1 W: 1 equilibrium, stable
        -0.05 <= load < 40 W: no equilibrium, cooling is above the load
        load = 40 W: 1 equilibrium, stable

        """,
    }
  })
}

test "a stretch's duty is rounded to the nearest hundredth, or to the even one" with scenarios {
  with_tool(() => {
    write_file(
      "fan.curve",
      "10 -1 0\n20 -0.004 50\n25 33.335 40\n30 40.125 100\n35 55.104 90\n40 70.1250001 150\n45 99.999 140\n50 100 200\n",
    )
    input = "bands 40 150\n"
    expect run_command("fan.curve", input) == CommandResult {
      stdout: """
        40 <= load <= 50 W: several equilibria, WARNING: the cabinet could hunt between them
          20 to 25: cooling falls from 50 to 40 W, duty 0 to 33.34
        50 < load < 90 W: 1 equilibrium, stable
        90 <= load <= 100 W: several equilibria, WARNING: the cabinet could hunt between them
          30 to 35: cooling falls from 100 to 90 W, duty 40.12 to 55.1
        100 < load < 140 W: 1 equilibrium, stable
        140 <= load <= 150 W: several equilibria, WARNING: the cabinet could hunt between them
          40 to 45: cooling falls from 150 to 140 W, duty 70.13 to 100

        """,
    }
  })
}

test "a stretch's cooling is rounded, and its temperatures are still fractions" with scenarios {
  with_tool(() => {
    write_file("fan.curve", "20 20 40\n35.5 40 130.1261234\n45.125 60 99.995\n50 70 160\n")
    input = "bands 110 120.5\n"
    expect run_command("fan.curve", input) == CommandResult {
      stdout: """
        110 <= load <= 120.5 W: several equilibria, WARNING: the cabinet could hunt between them
          71/2 (~35.50) to 361/8 (~45.12): cooling falls from 130.13 to 100 W, duty 40 to 60

        """,
    }
  })
}

test "a figure whose decimal never ends is still a fraction" with scenarios {
  with_tool(() => {
    write_file("fan.curve", "20 20 40.5\n35 100/3 400/3\n121/3 62.5 97.25\n50 70 160\n")
    input = "bands\n"
    expect run_command("fan.curve", input) == CommandResult {
      stdout: """
        load < 40.5 W: no equilibrium, cooling is above the load
        40.5 <= load < 97.25 W: 1 equilibrium, stable
        97.25 <= load <= 400/3 (~133.33) W: several equilibria, WARNING: the cabinet could hunt between them
          35 to 121/3 (~40.33): cooling falls from 400/3 (~133.33) to 97.25 W, duty 100/3 (~33.33) to 62.5
        400/3 (~133.33) < load <= 160 W: 1 equilibrium, stable
        load > 160 W: no equilibrium, cooling is below the load

        """,
    }
  })
}

test "a band's ends aren't rounded, so each agrees with its typed load" with scenarios {
  with_tool(() => {
    write_file("fan.curve", "0 0 0\n1 0 100.004\n2 0 99.999\n3 0 200\n")
    bands = run_command("fan.curve", input: "bands 0.001 150.126\n").stdout
    expect bands.lines().filter(line => not line.starts_with(" ")) == [
      "0.001 <= load < 99.999 W: 1 equilibrium, stable",
      "99.999 <= load <= 100.004 W: several equilibria, WARNING: the cabinet could hunt between them",
      "100.004 < load <= 150.126 W: 1 equilibrium, stable",
    ]

    answers = run_command("fan.curve", input: "99.998\n99.999\n100.004\n100.005\n").stdout
    expect answers.lines().filter(line => not line.starts_with(" ")) == [
      "99.998 W: 1 equilibrium",
      "99.999 W: 2 equilibria, WARNING: the cabinet could hunt between them",
      "100.004 W: 2 equilibria, WARNING: the cabinet could hunt between them",
      "100.005 W: 1 equilibrium",
    ]
  })
}

test "the ends of the outermost bands aren't rounded either" with scenarios {
  with_tool(() => {
    write_file("fan.curve", "20 20 40.004\n35 40 130\n45 60 100\n70 100 299.9951\n")
    expect run_command("fan.curve", input: "bands\n40.004\n299.9951\n") == CommandResult {
      stdout: """
        load < 40.004 W: no equilibrium, cooling is above the load
        40.004 <= load < 100 W: 1 equilibrium, stable
        100 <= load <= 130 W: several equilibria, WARNING: the cabinet could hunt between them
          35 to 45: cooling falls from 130 to 100 W, duty 40 to 60
        130 < load <= 299.9951 W: 1 equilibrium, stable
        load > 299.9951 W: no equilibrium, cooling is below the load
        40.004 W: 1 equilibrium
          20: stable, cooling rises
        299.9951 W: 1 equilibrium
          70: stable, cooling rises

        """,
    }
  })
}
