// Crashes, a failing disk, and commands that run at the same time.
import server/scenarios {
  CommandResult, check_all_or_nothing, check_concurrent, read_file, run_command, write_file,
}
import ../main { bytes_of, with_demo }
import ./recordings { simple }

with scenarios

test "whatever fails, the client's demo is the old one or the new one" {
  with_demo(simple, () => {
    write_file("client.demo", bytes_of("whole.demo"))
    check_all_or_nothing("trim whole.demo -c billing -o client.demo", reads: ["show client.demo"])
  })
}

test "whatever fails, the report is the old one, or the new one beside the new demo" {
  with_demo(simple, () => {
    reported = run_command("trim whole.demo -c billing -o plain.demo").stdout
    write_file("acme.demo", "earlier")
    write_file("acme.txt", "earlier")
    var result = CommandResult {}
    simulate(() => {
      result = run_command("trim whole.demo -c billing -o acme.demo --report acme.txt")
    })

    if result.exit_code == 0 or read_file("acme.txt") != "earlier" {
      expect read_file("acme.txt") == reported
      expect bytes_of("acme.demo") == bytes_of("plain.demo")
    }

    if result.stderr.contains("acme.txt") {
      expect result.exit_code == 3 and result.stdout == reported
      expect bytes_of("acme.demo") == bytes_of("plain.demo")
    }
  })
}

test "a trim and another command at once act as if one ran after the other" {
  other: Str = each("pack crm -o client.demo", "show client.demo")
  with_demo(simple, () => check_concurrent("trim whole.demo -c billing -o client.demo", other))
}

test "two clients' demos and reports can be written at once" {
  other = "trim whole.demo --drop help -o zenith.demo --report zenith.txt"
  with_demo(
    simple,
    () => check_concurrent("trim whole.demo -c billing -o acme.demo --report acme.txt", other),
  )
}
