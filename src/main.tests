// These tests run the real main on a simulated machine.
import server/scenarios { CommandResult, becomes_true, run_command, start_command }

const echo = "again: in r1 ; Read.\n  out r1\n  bne r1, -1, again\n  switch r1, end\nend: ret r1\n"

const greeting = "Top. Sequence at line 1, label again, with 5 instructions in 2 parts. "
  + "Reads r1 and input. Changes r1 and output. Type help for the commands.\n"

fn with_tool(scene: fn()) {
  scenarios.run(
    main,
    autostart: false,
    files: [("echo", echo), ("bad", "nop\nfly\n"), ("empty", "")],
    scene,
  )
}

test "answers each line, until quit or the end of the input" with scenarios {
  with_tool(() => {
    expect run_command("echo") == CommandResult { stdout: greeting }
    answers = "Part 1 of 2. Loop at line 1, label again, with 3 instructions in 2 parts. "
      + "It goes back to its start from line 3. Reads r1 and input. Changes r1 and output.\n"
      + "That is not a command. Type help for the commands.\nGoodbye.\n"
    expect run_command("echo", input: "in\r\nfly\nquit\nin\n")
      == CommandResult { stdout: greeting + answers }
  })
}

test "answers a command before the next one is typed" with scenarios {
  with_tool(() => {
    process = start_command("echo")
    expect becomes_true(1s, () => process.stdout() == greeting)
    process.type_text("out\n")
    expect becomes_true(1s, () => process.stdout() == greeting + "This is the top.\n")
    process.close_input()
    expect process.wait_for_exit(1s) == 0
  })
}

test "says why it can't start" with scenarios {
  with_tool(() => {
    expect run_command("bad") == CommandResult {
      exit_code: 1,
      stderr: "outline: Line 2. The machine has no such instruction.\n",
    }

    expect run_command("empty")
      == CommandResult { exit_code: 1, stderr: "outline: The routine has no instructions.\n" }
    expect run_command("x")
      == CommandResult { exit_code: 2, stderr: "outline: \"x\": no such file or folder\n" }
    expect run_command("").exit_code == 2
    expect run_command("--help").stdout.contains("usage")
  })
}
