// These tests run the real main on a simulated machine.
import server/scenarios { CommandResult, read_file, read_file_bytes, run_command, write_file }

const trio = "deck Ana C4~100 | Bia E4~100 | G4~100\n0:01 log >>\n"
const calm = "deck C4~100\n"
const bad = "deck C4~100\n0:01 storm >\n"

const trio_bumps = """
  0:01.250  Ana C4 | Bia E4
  0:01.750  Bia E4 | G4
  0:04.750  Bia E4 | G4
  0:07.875  Bia E4 | G4
  0:08.625  Ana C4 | Bia E4
  0:11.875  Ana C4 | Bia E4

  """

fn with_tool(scene: fn()) {
  scenarios.run(
    main,
    autostart: false,
    files: [("trio", trio), ("bad", bad), ("calm", calm)],
    scene,
  )
}

test "it lists the bumps" with scenarios {
  with_tool(() => {
    expect run_command("trio") == CommandResult { stdout: trio_bumps }
  })
}

test "each kind of mistake has its message and exit code" with scenarios {
  with_tool(() => {
    expect run_command("bad") == CommandResult {
      exit_code: 1,
      stderr: "hammock: line 2: 'storm' isn't roll, wake, barge or log\n",
    }

    expect run_command("x")
      == CommandResult { exit_code: 2, stderr: "hammock: \"x\": no such file or folder\n" }
    expect run_command("").exit_code == 2
  })
}

test "it saves the sound, but never over the voyage" with scenarios {
  with_tool(() => {
    expect run_command("calm --wav a.wav") == CommandResult {}
    expect read_file_bytes("a.wav") is some(bytes) and bytes.size == 44 + 4 * 48_000 * 4
    expect run_command("calm --wav ./calm")
      == CommandResult { exit_code: 2, stderr: "hammock: that would write over the voyage\n" }
    expect read_file("calm") == calm
    expect run_command("calm --wav nowhere/a.wav").exit_code == 3
  })
}

test "it saves the score, but never over the voyage or the sound" with scenarios {
  with_tool(() => {
    expect run_command("calm --wav a.wav --svg a.svg") == CommandResult {}
    expect read_file("a.svg") is some(svg) and svg.starts_with("<svg") and svg.ends_with("</svg>\n")
    expect run_command("calm --svg calm").exit_code == 2
    expect read_file("calm") == calm
    expect run_command("calm --wav a.wav --svg ./a.wav") == CommandResult {
      exit_code: 2,
      stderr: "hammock: the sound and the score need a file each\n",
    }

    expect read_file_bytes("a.wav") is some(bytes) and bytes.starts_with("RIFF")
  })
}

test "one new file for both the sound and the score is refused before either is saved"
    with scenarios {
  with_tool(() => {
    expect run_command("calm --wav new --svg {each("new", "./new")}") == CommandResult {
      exit_code: 2,
      stderr: "hammock: the sound and the score need a file each\n",
    }

    expect read_file_bytes("new") is none
  })
}

test "a mistake in the voyage, or an output that is the voyage, saves nothing" with scenarios {
  with_tool(() => {
    write_file("a.wav", "old")
    expect run_command("bad --wav a.wav --svg a.svg").exit_code == 1
    expect run_command("calm --wav a.wav --svg calm").exit_code == 2
    expect read_file("a.wav") == "old" and read_file("a.svg") is none
  })
}

test "a score that exists is replaced, all or nothing" with scenarios {
  with_tool(() => {
    write_file("a.svg", "old")
    scenarios.check_all_or_nothing("calm --svg a.svg")
  })
}

test "a full disk leaves the old sound, and no score is saved after it" with scenarios {
  with_tool(() => {
    write_file("a.wav", "old")
    scenarios.main_host().edit_disk(disk => { disk.free_bytes = 500_000 })
    expect run_command("calm --wav a.wav --svg a.svg").exit_code == 3
    expect read_file("a.wav") == "old" and read_file("a.svg") is none
    expect run_command("calm --svg a.svg") == CommandResult {}
  })
}
