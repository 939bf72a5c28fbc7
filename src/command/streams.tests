// Where the input comes from, what it may hold, and where the output goes.
import server/scenarios { CommandResult, run_command, start_command, write_file }
import ../main { with_tool }
import ./helpers { one_test, one_test_plan, refusal }

test "a program is read from a file or from standard input" with scenarios {
  with_tool(() => {
    write_file("in", one_test)
    expected = CommandResult { stdout: one_test_plan }
    expect run_command("in") == expected
    expect run_command("", input: one_test) == expected
    expect run_command("-", input: one_test) == expected
  })
}

test "input that can't be read exits with 2" with scenarios {
  with_tool(() => {
    write_file("latin1", [u8(0xe9)])
    expect run_command("x") == refusal(2, "\"x\": no such file or folder")
    expect run_command("latin1") == refusal(2, "the test program isn't UTF-8 text")
    expect run_command("", input: "") == refusal(2, "there's no line such as 'deadline: 30 days'")
    expect run_command("", input: "\ndeadline: 0")
      == refusal(2, "line 2: 'deadline:' has to be at least 1")
  })
}

test "a test may have 1,000 samples, and no more" with scenarios {
  with_tool(() => {
    // The test is too long for the deadline, so a count that's accepted gets a quick answer.
    energy = "deadline: 10 days\ntest: Energy\n  days: 11\n  samples:"
    too_many = refusal(2, "line 4: 'samples:' can't be more than 1000")
    expect run_command("", input: "{energy} 1000\n")
      == refusal(1, "no plan exists: 'Energy' takes 11 days, and the deadline is day 10")
    expect run_command("", input: "{energy} 333000000\n") == too_many
    expect run_command("", input: "{energy.replace("11", "7")} 1001\n") == too_many
  })
}

test "a reader that goes away ends the tool with 141" with scenarios {
  with_tool(() => {
    write_file("in", one_test)
    process = start_command("in")
    process.close_output()
    expect process.wait_for_exit(1m) == 141
  })
}
