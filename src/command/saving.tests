// What --save adds to a file of worlds, and when it refuses.
import server/scenarios { CommandResult, run_command, write_file }
import ../drawings { in_full }
import ../main { with_tool }

test "a folder can't be saved in" with scenarios {
  with_tool(() => {
    write_file("club/week1.txt", in_full(">o.o/o"))
    write_file("step.robot", "move\n")
    expect run_command("--save club step.robot") == CommandResult {
      exit_code: 2,
      stderr: "robot-marker: club: this file can't be read: it's a folder\n",
    }
  })
}
