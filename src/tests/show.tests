// The `show` command.
import server/scenarios { CommandResult, run_command, write_file }
import ../main { printed_by, with_tool }

test "show prints the record as the last run left it" with scenarios {
  with_tool(() => {
    totals = printed_by("run well --for 2h --quiet --tank 9000 --fault leak@0s")
    shown = printed_by("show well")
    expect shown == totals[..shown.size]
    expect shown.has("  check valve   leaking")
  })
}

test "show says when there's no record, or a damaged one" with scenarios {
  with_tool(() => {
    expect run_command("show well")
      == CommandResult { exit_code: 1, stderr: "wellpump: there's no record in that folder\n" }
    write_file("well/record", "not a record")
    expect run_command("show well")
      == CommandResult { exit_code: 1, stderr: "wellpump: the record is damaged\n" }
  })
}
