// These tests run the real main on a simulated machine.
import server/scenarios { CommandResult, run_command, write_file }

const team_shirts: [u8] = embed "../jobs/team-shirts.job"

fn with_carousel(scene: fn()) {
  scenarios.run(main, autostart: false, () => {
    write_file("team.job", team_shirts)
    scene()
  })
}

fn refusal(message: Str) -> CommandResult {
  CommandResult { exit_code: 2, stderr: "carousel: {message}\n" }
}

test "plan shows what each shirt needs" with scenarios {
  with_carousel(() => {
    expect run_command("plan team.job").stdout
      == "print white\ndry\ncool\nprint red\ndry\nprint black\ndry\ncool\n"
  })
}

test "a job that can't be used is refused with the reason" with scenarios {
  with_carousel(() => {
    write_file("typo.job", "station load\nsize M\n")
    write_file("bare.job", "station load\nstation unload\nink red cool 1\nsize M 1\n")
    expect run_command("plan missing.job") == refusal(`"missing.job": no such file or folder`)
    expect run_command("plan typo.job")
      == refusal("line 2: expected `size NAME COUNT`, with a count from 1 to 1,000,000,000")
    expect run_command("plan bare.job") == refusal("the inks need a line `station print red`")
  })
}
