// What a cut reports, and when it's refused.
import server/scenarios { CommandResult, read_file, read_file_bytes, run_command, write_file }
import ../main { failed, size_of, with_demo }
import ./recordings { Screen, billing, button, done, forked, help, home, plans, simple }

with scenarios

test "trim reports what it removed, rebuilt, redirected and disabled, and the dead ends" {
  with_demo(simple, () => {
    result = run_command("trim whole.demo --cut billing --out client.demo")
    reported = """
      Kept 4 of 5 screens, in {size_of("client.demo")} bytes, down from {size_of("whole.demo")}.
      Removed screens (1):
        billing
      Rebuilt screens (1):
        plans: was over billing, now stored whole
      Redirected buttons (1):
        home: next "Next" led to billing, now to plans
      Disabled buttons (3):
        plans: back "Back" led to billing
        plans: link "Invoices" led to billing
        help: link "Pay" led to billing
      Dead ends (1):
        help: no way out

      """
    expect result == CommandResult { stdout: reported }
  })
}

test "trim warns of the demo that it wrote, and show says the same of it" {
  warned = """
    Dead ends (2):
      home: no way to an ending
      help: no way out
    Screens that can't be reached (1):
      done

    """
  with_demo([home, billing, plans, Screen { ..done, required: false }, help], () => {
    for command in ["trim whole.demo -c billing -c plans -o client.demo", "show client.demo"] {
      result = run_command(command)
      expect result.exit_code == 0 and result.stdout.ends_with("\n" + warned)
    }
  })
}

test "at a fork, a redirect takes the earlier screen, and the other is reported as out of reach" {
  reported = """
    Kept 6 of 7 screens, in 3,578 bytes, down from 4,204.
    Removed screens (1):
      billing
    Redirected buttons (1):
      home: next "Next" led to billing, now to basic
    Dead ends (2):
      help: no way to an ending
      faq: no way to an ending
    Screens that can't be reached (1):
      plan=pro

    """
  with_demo(forked, () => {
    expect run_command("trim whole.demo --cut billing --out acme.demo")
      == CommandResult { stdout: reported }
  })
}

test "a demo that grows without its removed base is written, and the report says so" {
  // Each survivor changes its own stripe of the hub, so over another survivor it takes two stripes.
  stripes = List.filled(4, "ab".repeat(64))
  var screens: List<Screen> = [
    Screen { name: "home", pixels: "h".repeat(512) },
    Screen { name: "hub", pixels: stripes.join(""), features: ["hub"] },
  ]

  for index in 0..stripes.size {
    var changed = copy stripes
    changed[index] = "cd".repeat(64)
    screens.push(Screen { name: "{index}", pixels: changed.join("") })
  }

  with_demo(screens, () => {
    result = run_command("trim whole.demo -c hub -o client.demo")
    (before, after) = (size_of("whole.demo").with_commas(), size_of("client.demo").with_commas())
    expect result.exit_code == 0
    expect result.stdout.lines()[0]
      == "Kept 5 of 6 screens, in {after} bytes, which isn't smaller than {before}."
  })
}

test "a refused cut leaves the output as it was" {
  with_demo([home, billing, plans, Screen { ..done, features: ["x"] }, help], () => {
    write_file("client.demo", "earlier")
    expect run_command("trim whole.demo -c billing -c plans -o client.demo")
      == failed(1, "refused: after the cut, nothing would lead to these required screens: done")
    expect run_command("trim whole.demo -c billing -c plan -o client.demo")
      == failed(1, "refused: no screen has these features: plan")
    expect run_command("trim whole.demo -c x -o client.demo")
      == failed(1, "refused: the cut would remove these required screens: done")
    expect run_command("trim whole.demo -o client.demo")
      == failed(2, "trim needs at least one --cut, --drop or --prune")
    expect read_file("client.demo") == "earlier"
  })
}

test "a misspelled feature gets the whole cut refused" {
  with_demo(forked, () => {
    expect run_command("trim whole.demo --cut billing --cut biling --out no.demo")
      == failed(1, "refused: no screen has these features: biling")
    expect read_file_bytes("no.demo") is none
  })
}

test "a link between two larger ones doesn't keep a required screen in reach" {
  buried = [
    Screen {
      ..home,
      buttons: [
        button("link", "Under", "billing", 0, width: 3),
        button("link", "Sign up", "done", 1),
        button("link", "Over", "billing", 0, width: 3),
      ],
    },
    Screen { ..billing, buttons: [button("link", "Sign up", "done", 0)] },
    done,
  ]

  with_demo(buried, () => {
    expect run_command("show whole.demo").stdout.lines()[2..5] == [
      `  link "Under" (covered) -> billing`,
      `  link "Sign up" (covered) -> done`,
      `  link "Over" -> billing`,
    ]
    expect run_command("trim whole.demo -c billing -o client.demo")
      == failed(1, "refused: after the cut, nothing would lead to these required screens: done")
    expect read_file_bytes("client.demo") is none
  })
}
