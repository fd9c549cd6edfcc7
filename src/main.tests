// These tests run the real main on a simulated machine.
import server/scenarios { CommandResult, read_file, read_file_bytes, run_command, write_file }

const trio = "deck Ana C4~100 | Bia E4~100 | G4~100\n0:01 log >>\n"
const calm = "deck C4~100\n"
const bad = "deck C4~100\n0:01 storm >\n"

const trio_bumps = """
  0:01.250  Ana C4 | Bia E4
  0:01.750  Bia E4 | G4
  0:04.750  Bia E4 | G4
  0:07.875  Bia E4 | G4
  0:08.625  Ana C4 | Bia E4
  0:11.875  Ana C4 | Bia E4

  """

fn with_tool(scene: fn()) {
  scenarios.run(
    main,
    autostart: false,
    files: [("trio", trio), ("bad", bad), ("calm", calm)],
    scene,
  )
}

test "it lists the bumps" with scenarios {
  with_tool(() => {
    expect run_command("trio") == CommandResult { stdout: trio_bumps }
  })
}

test "each kind of mistake has its message and exit code" with scenarios {
  with_tool(() => {
    expect run_command("bad") == CommandResult {
      exit_code: 1,
      stderr: "hammock: line 2: 'storm' isn't roll, wake, barge or log\n",
    }

    expect run_command("x")
      == CommandResult { exit_code: 2, stderr: "hammock: \"x\": no such file or folder\n" }
    expect run_command("").exit_code == 2
  })
}

test "it saves the sound, but never over the voyage" with scenarios {
  with_tool(() => {
    expect run_command("calm --wav a.wav") == CommandResult {}
    expect read_file_bytes("a.wav") is some(bytes) and bytes.size == 44 + 4 * 48_000 * 4
    expect run_command("calm --wav ./calm") == CommandResult {
      exit_code: 2,
      stderr: "hammock: \"./calm\": that would write over the voyage\n",
    }

    expect read_file("calm") == calm
    expect run_command("calm --wav nowhere/a.wav").exit_code == 3
  })
}

test "it saves the score, but never over the voyage or the sound" with scenarios {
  with_tool(() => {
    expect run_command("calm --wav a.wav --svg a.svg") == CommandResult {}
    expect read_file("a.svg") is some(svg) and svg.starts_with("<svg") and svg.ends_with("</svg>\n")
    expect run_command("calm --svg calm").exit_code == 2
    expect read_file("calm") == calm
    expect run_command("calm --wav a.wav --svg ./a.wav") == CommandResult {
      exit_code: 2,
      stderr: "hammock: \"./a.wav\": it isn't a score, so it's not replaced\n",
    }

    expect read_file_bytes("a.wav") is some(bytes) and bytes.starts_with("RIFF")
  })
}

test "one new file for both the sound and the score is refused before either is saved"
    with scenarios {
  with_tool(() => {
    expect run_command("calm --wav new --svg {each("new", "./new")}") == CommandResult {
      exit_code: 2,
      stderr: "hammock: the sound and the score need a file each\n",
    }

    expect read_file_bytes("new") is none
  })
}

test "a mistake in the voyage, or an output that is the voyage, saves nothing" with scenarios {
  with_tool(() => {
    write_file("a.wav", "RIFF old")
    expect run_command("bad --wav a.wav --svg a.svg").exit_code == 1
    expect run_command("calm --wav a.wav --svg calm").exit_code == 2
    expect read_file("a.wav") == "RIFF old" and read_file("a.svg") is none
  })
}

test "a slip on the command line doesn't write over another voyage, even an unfinished one"
    with scenarios {
  with_tool(() => {
    first = each(trio, "// Not finished yet.\ndeck Rosa F4~\n")
    write_file("first.txt", first)
    result = run_command("{each("--svg", "--wav")} first.txt calm")
    expect read_file("first.txt") == first
    expect result.exit_code == 2 and result.stdout == "" and result.stderr.contains("first.txt")
  })
}

table Opening | words: Str {
  nothing     | ""
  sound       | "RIFF"
  score       | "<svg"
  deck_line   | "deck C4~100\n"
  comment     | "// RIFF <svg "
  short_sound | "RIF"
  short_score | "<sv"
  lower_case  | "riff"
  blank_line  | "\n<svg"
}

test "a file is only replaced if it's empty or of the output's kind, and else nothing is saved" (
  opening: Opening,
  rest: List<u8>,
  is_sound: Bool,
) with scenarios {
  with_tool(() => {
    held = concat([opening.words, rest])
    write_file("there", held)
    write_file("voyage", "{calm}end 0:00.125")
    outputs = if is_sound { "--wav there --svg new" } else { "--wav new --svg there" }
    signature = if is_sound { "RIFF" } else { "<svg" }
    result = run_command("voyage {outputs}")
    if held.is_empty() or held.starts_with(signature) {
      expect result == CommandResult {} and read_file_bytes("new") is not none
      expect read_file_bytes("there") is some(now) and now != held and now.starts_with(signature)
    } else {
      expect result.exit_code == 2 and result.stderr.contains("there")
      expect read_file_bytes("there") == held and read_file_bytes("new") is none
    }
  })
}

test "an empty file and an old score are replaced, but one file can't take both outputs"
    with scenarios {
  with_tool(() => {
    write_file("empty", "")
    write_file("old", "<svg xmlns='http://www.w3.org/2000/svg'></svg>\n")
    expect run_command("calm --wav empty --svg ./empty") == CommandResult {
      exit_code: 2,
      stderr: "hammock: the sound and the score need a file each\n",
    }

    expect run_command("calm --wav empty --svg old") == CommandResult {}
    expect read_file_bytes("empty") is some(bytes) and bytes.starts_with("RIFF")
    expect read_file("old") is some(svg) and svg.contains("1 sleeper")
  })
}

test "a file that can't be read may be a voyage, so it isn't replaced" with scenarios {
  with_tool(() => {
    // The first run saves a score that its owner can write, but not read.
    scenarios.main_host().edit_disk(disk => { disk.default_umask = 0x100 })
    expect run_command("calm --svg a.svg") == CommandResult {}
    expect run_command("calm --svg a.svg") == CommandResult {
      exit_code: 2,
      stderr: "hammock: \"a.svg\": access is denied, so it's not replaced\n",
    }
  })
}

test "a score that exists is replaced, all or nothing" with scenarios {
  with_tool(() => {
    write_file("a.svg", "<svg old")
    scenarios.check_all_or_nothing("calm --svg a.svg")
  })
}

test "a full disk leaves the old sound, and no score is saved after it" with scenarios {
  with_tool(() => {
    write_file("a.wav", "RIFF old")
    scenarios.main_host().edit_disk(disk => { disk.free_bytes = 500_000 })
    expect run_command("calm --wav a.wav --svg a.svg").exit_code == 3
    expect read_file("a.wav") == "RIFF old" and read_file("a.svg") is none
    expect run_command("calm --svg a.svg") == CommandResult {}
  })
}

fn expect_list(text: Str, list: Str) {
  with_tool(() => {
    write_file("voyage", text)
    expect run_command("voyage") == CommandResult { stdout: "{list}\n" }
  })
}

test "a beat lists its leavings and then its boardings, each from the bow, and a log may find nobody"
    with scenarios {
  text = """
    deck Ana C4~100 | - | Caio G4~140
    0:20 leave 2
    0:10 board 3 Davi A4~90 marimba
    0:10 board 2 Bia E4~120 gong
    0:10.06 leave 3
    0:20 leave 3
    0:20 leave 1
    0:25 log >>>>>
    0:30 board 1 F3~200
    """
  list = """
    0:10.000  Caio G4 leaves
    0:10.000  Bia E4 boards
    0:10.000  Davi A4 boards
    0:20.000  Ana C4 leaves
    0:20.000  Bia E4 leaves
    0:20.000  Davi A4 leaves
    0:30.000  F3 boards
    """
  expect_list(text, list)
}

test "a newcomer takes a place in the beat when it's left" with scenarios {
  text = """
    deck Ana C4~100 | Bia E4~140
    0:01 log >>
    1:00 log >>
    1:00 board 2 Rosa F4~140 gong
    1:00 leave 2
    """
  list = """
    0:01.250  Ana C4 | Bia E4
    0:04.125  Ana C4 | Bia E4
    0:07.125  Ana C4 | Bia E4
    0:10.125  Ana C4 | Bia E4
    0:13.250  Ana C4 | Bia E4
    0:16.500  Ana C4 | Bia E4
    1:00.000  Bia E4 leaves
    1:00.000  Rosa F4 boards
    1:00.250  Ana C4 | Rosa F4
    1:03.125  Ana C4 | Rosa F4
    1:06.125  Ana C4 | Rosa F4
    1:09.125  Ana C4 | Rosa F4
    1:12.250  Ana C4 | Rosa F4
    1:15.500  Ana C4 | Rosa F4
    """
  expect_list(text, list)
}

test "neighbors across an empty place need a harder knock to bump" with scenarios {
  text = """
    deck - | Ana C4~100 | - | Bia E4~100 | -
    0:01 log >>
    1:00 log >>>>
    1:02 leave 4
    """
  list = """
    1:00.375  Ana C4 | Bia E4
    1:02.000  Bia E4 leaves
    """
  expect_list(text, list)
}

test "a newcomer waits for room, and is listed when they board" with scenarios {
  text = """
    deck Ana C4~100 | -
    0:01 log >>>
    0:02 board 2 Bia E4~100
    0:06 leave 1
    """
  list = """
    0:02.875  Bia E4 boards
    0:05.125  Ana C4 | Bia E4
    0:06.000  Ana C4 leaves
    """
  expect_list(text, list)
}

test "a newcomer whose leave comes before there's room misses the boat" with scenarios {
  text = """
    deck Ana C4~400 | - | -
    0:01 log >>>>>
    0:02 board 2 Bia E4~100
    0:03 leave 2
    """
  list = """
    0:03.000  Bia E4 misses the boat
    """
  expect_list(text, list)
}

test "a newcomer feels the rest of a wave that has passed empty places" with scenarios {
  text = """
    deck Ana C4~100 | - | - | - | - | - | - | - | Bia E4~60 | -
    0:00 wake >>>>>
    0:00 leave 1
    0:05 board 10 Rosa G4~300
    0:10 leave 9
    """
  list = """
    0:00.000  Ana C4 leaves
    0:05.000  Rosa G4 boards
    0:08.000  Bia E4 | Rosa G4
    0:10.000  Bia E4 leaves
    """
  expect_list(text, list)
}

test "a dash later in a name is part of it" with scenarios {
  text = """
    deck Ana-Maria C4~100 | - | Bia - the cook E4~140
    0:10 board 2 Zé-Rui G4~120
    0:20 leave 3
    0:30 leave 1
    """
  list = """
    0:10.000  Zé-Rui G4 boards
    0:20.000  Bia - the cook E4 leaves
    0:30.000  Ana-Maria C4 leaves
    """
  expect_list(text, list)
}

const pair = "deck Ana C4~100 | Bia E4~140\n0:01 log >>\n"

const pair_bumps = """
  0:01.250  Ana C4 | Bia E4
  0:04.125  Ana C4 | Bia E4
  0:07.125  Ana C4 | Bia E4
  0:10.125  Ana C4 | Bia E4
  0:13.250  Ana C4 | Bia E4
  0:16.500  Ana C4 | Bia E4
  """

test "the list's last line is the end" with scenarios {
  (text, list) = each(
    ("{pair}end 3:00\n", "{pair_bumps}\n3:00.000  the end"),
    (
      "end 0:45.07 // The length of the film.\ntitle Only the Engine\ndeck Ana C4~100\n",
      "0:45.125  the end",
    ),
    (
      "deck Ana C4~100 | -\n0:01 log >>>\nend\t2:00.06\n0:02 board 2 Bia E4~100\n0:06 leave 1\n",
      """
        0:02.875  Bia E4 boards
        0:05.125  Ana C4 | Bia E4
        0:06.000  Ana C4 leaves
        2:00.000  the end
        """,
    ),
    (
      "deck Ana C4~100 | Bia E4~140\n0:10 leave 1\n0:10 leave 2\nend 359:59\n",
      "0:10.000  Ana C4 leaves\n0:10.000  Bia E4 leaves\n359:59.000  the end",
    ),
  )

  expect_list(text, list)
}

test "an end that comes too soon loses nothing, and the command says when the piece does end"
    with scenarios {
  with_tool(() => {
    write_file("voyage", "{pair}0:40 leave 1\nend {each("0:00", "0:05", "0:39", "0:40")}")
    stderr = "hammock: the deck needs longer to settle, so the piece ends at 0:40.125\n"
    stdout = "{pair_bumps}\n0:40.000  Ana C4 leaves\n0:40.125  the end\n"
    expect run_command("voyage") == CommandResult { stdout, stderr }
    expect run_command("voyage --svg a.svg") == CommandResult { stderr }
  })
}

test "an end waits until the fade is clear of the last bump, even on an empty deck" with scenarios {
  text = """
    deck Ana C4~100 | Bia E4~100
    0:00 log >>
    0:00.375 leave 1
    0:00.375 leave 2
    end 0:02
    """
  list = """
    0:00.250  Ana C4 | Bia E4
    0:00.375  Ana C4 leaves
    0:00.375  Bia E4 leaves
    0:04.375  the end
    """
  with_tool(() => {
    write_file("voyage", text)
    expect run_command("voyage") == CommandResult {
      stdout: "{list}\n",
      stderr: "hammock: the deck needs longer to settle, so the piece ends at 0:04.375\n",
    }
  })
}

test "a voyage with a byte-order mark, CR LF and tabs is listed like any other" with scenarios {
  lines: List<Text> = [
    "\u{feff}title From Another Desk",
    "engine Bb1",
    "deck Dona Iara Bb2~220 gong | Bento F3~160 | C#5~110 marimba // From the bow.",
    "",
    "0:02\tbarge\t<<",
  ]
  list = """
    0:15.625  Dona Iara Bb2 | Bento F3
    0:19.750  Bento F3 | C#5
    0:20.125  Dona Iara Bb2 | Bento F3
    0:20.625  Bento F3 | C#5
    0:24.500  Bento F3 | C#5
    0:24.750  Dona Iara Bb2 | Bento F3
    0:25.500  Bento F3 | C#5
    0:29.500  Dona Iara Bb2 | Bento F3
    0:29.500  Bento F3 | C#5
    0:29.625  Dona Iara Bb2 | Bento F3
    0:33.125  Bento F3 | C#5
    0:33.875  Dona Iara Bb2 | Bento F3
    0:37.500  Dona Iara Bb2 | Bento F3
    0:40.125  Bento F3 | C#5
    0:40.625  Dona Iara Bb2 | Bento F3
    0:41.375  Bento F3 | C#5
    0:44.000  Dona Iara Bb2 | Bento F3
    0:44.250  Bento F3 | C#5
    0:47.000  Bento F3 | C#5
    0:47.625  Dona Iara Bb2 | Bento F3
    0:49.625  Bento F3 | C#5
    0:50.500  Dona Iara Bb2 | Bento F3
    0:51.750  Bento F3 | C#5
    0:53.750  Dona Iara Bb2 | Bento F3
    0:54.375  Bento F3 | C#5
    0:57.500  Bento F3 | C#5
    1:00.750  Bento F3 | C#5
    1:04.125  Bento F3 | C#5
    1:05.125  Dona Iara Bb2 | Bento F3
    1:09.250  Dona Iara Bb2 | Bento F3
    """
  expect_list(lines.join("\r\n") + "\r\n", list)
}

test "two logs in one beat knock both ends, and that beat's bumps are listed from the bow"
    with scenarios {
  text = """
    deck Ana C4~100 | Bia E4~100 | Caio G4~100 | Davi C5~100
    0:01 log <<
    0:01 log >>
    """
  list = """
    0:01.250  Ana C4 | Bia E4
    0:01.250  Caio G4 | Davi C5
    0:01.500  Bia E4 | Caio G4
    0:01.875  Caio G4 | Davi C5
    0:02.125  Ana C4 | Bia E4
    0:04.000  Bia E4 | Caio G4
    0:04.375  Caio G4 | Davi C5
    0:04.625  Ana C4 | Bia E4
    0:05.000  Bia E4 | Caio G4
    0:07.000  Caio G4 | Davi C5
    0:07.625  Bia E4 | Caio G4
    0:08.000  Ana C4 | Bia E4
    0:11.000  Ana C4 | Bia E4
    0:11.250  Bia E4 | Caio G4
    0:11.875  Caio G4 | Davi C5
    0:15.250  Caio G4 | Davi C5
    """
  expect_list(text, list)
}

test "an unreadable line is reported first, and then the earliest mistake about a place"
    with scenarios {
  (lines, message) = each(
    ("0:10 leave 2\n0:20 storm >", "'storm' isn't roll, wake, barge or log"),
    ("0:20 leave 2\n0:10 board 3 Bia E4~100", "there's no place 3, since they go from 1 to 2"),
  )

  with_tool(() => {
    write_file("voyage", "deck Ana C4~100 | -\n{lines}\n")
    expect run_command("voyage")
      == CommandResult { exit_code: 1, stderr: "hammock: line 3: {message}\n" }
  })
}

test "a score that can't be saved leaves the whole new sound, which no score replaces"
    with scenarios {
  with_tool(() => {
    write_file("voyage", pair)
    unsaved = run_command("voyage --wav a.wav --svg nowhere/a.svg")
    expect unsaved.exit_code == 3 and unsaved.stdout == "" and unsaved.stderr.contains("nowhere")
    saved = read_file_bytes("a.wav") else panic("the sound is saved first")
    expect saved.starts_with("RIFF") and saved.le32(4) == u32(saved.size - 8)
    expect run_command("voyage --svg a.wav") == CommandResult {
      exit_code: 2,
      stderr: "hammock: \"a.wav\": it isn't a score, so it's not replaced\n",
    }

    expect read_file_bytes("a.wav") == saved
  })
}
