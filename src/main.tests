// These tests run the real main on a simulated machine.
import server/scenarios { CommandResult, run_command }

const lisbon: [u8] = embed "../examples/lisbon.json"
const readme: [u8] = embed "../README.md"

// Each hub, NAME.json, has what its owner expects from one or more commands: NAME.txt from `plan`,
// NAME.ordinary.txt from `plan --ordinary`, and NAME.risks.txt from `risks`.
const golden = embed "../golden/"

fn with_tool(scene: fn()) {
  scenarios.run(
    main,
    autostart: false,
    files: [("hub.json", lisbon.utf8_lossy()), ("bad.json", "\{}")],
    scene,
  )
}

test "risks finds that Dutch billing depends on one person" with scenarios {
  with_tool(() => {
    result = run_command("risks hub.json")
    expect result.exit_code == 0
    expect result.stdout.contains("Dutch billing: 24 h a week, and only Anouk can take it (36 h)")
  })
}

test "a bad hub exits with 1, and a missing file or command with 2" with scenarios {
  with_tool(() => {
    expect run_command("risks bad.json")
      == CommandResult { exit_code: 1, stderr: "cover: bad.json: line 1: \"start\": is needed\n" }
    expect run_command("risks x")
      == CommandResult { exit_code: 2, stderr: "cover: \"x\": no such file or folder\n" }
    expect run_command("").exit_code == 2
  })
}

test "plan ends with cover for every kind of call in Lisbon" with scenarios {
  with_tool(() => {
    result = run_command("plan hub.json")
    expect result.exit_code == 0
    expect result.stdout.starts_with(run_command("risks hub.json").stdout)
    expect result.stdout.ends_with("Every kind of call has cover when any one agent is away.\n")
  })
}

test "plan --ordinary leaves Lisbon under its minimum during Anouk's leave" with scenarios {
  with_tool(() => {
    result = run_command("plan --ordinary hub.json")
    expect result.stdout.ends_with("  Weeks still under the minimum: 2 (32 h in all)\n")
    expect run_command("risks --ordinary hub.json").exit_code == 2
  })
}

// The first fenced block of this kind in README.md.
fn readme_block(kind: Str) -> Text {
  text = readme.utf8_lossy()
  (_, some(rest)) = text.cut_text("```{kind}\n") else panic("there's no {kind} block")
  rest.cut_text("```").0
}

test "the hub in README.md gets the report that it shows" with scenarios {
  scenarios.run(main, autostart: false, files: [("hub.json", readme_block("json"))], () => {
    expect run_command("plan hub.json")
      == CommandResult { exit_code: 0, stdout: readme_block("text") }
  })
}

table command_for(extension: Str) -> Str {
  "ordinary.txt" => "plan --ordinary"
  "risks.txt"    => "risks"
  else           => "plan"
}

test "each golden hub gets just the report that's expected" with scenarios {
  reports = golden.filter(((name, _)) => name.ends_with(".txt"))
  (name, expected) = reports[each(0..reports.size)]
  (hub_name, some(extension)) = name.cut('.') else panic("{name} has no extension")
  scenarios.run(main, autostart: false, files: golden, () => {
    expect run_command("{command_for(extension)} {hub_name}.json")
      == CommandResult { exit_code: 0, stdout: expected.utf8_lossy() }
  })
}

test "risks ignores limits on study, and a trainer's are a mistake in the file" with scenarios {
  with_tool(() => {
    text = lisbon.utf8_lossy()
    scenarios.write_file(
      "limits.json",
      text.replace(`"weeks": 30,`, `"weeks": 30, "study": {"total": 0},`),
    )
    expect run_command("risks limits.json") == run_command("risks hub.json")
    scenarios.write_file(
      "school.json",
      text.replace(`school", "hours"`, `school", "study": {"weekly": 8}, "hours"`),
    )
    result = run_command("plan school.json")
    expect result.exit_code == 1 and result.stdout == "" and result.stderr.contains("study")
  })
}

test "risks ignores wishes, and an unknown one or a trainer's is a mistake" with scenarios {
  with_tool(() => {
    text = lisbon.utf8_lossy()
    scenarios.write_file("keen.json", text.replace(`"Rui", "h`, `"Rui", "wants": ["Dutch"], "h`))
    expect run_command("risks keen.json") == run_command("risks hub.json")
    (name, wish, blamed) = each(("Rui", "Danish", "Danish"), ("Language school", "Dutch", "wants"))
    scenarios.write_file(
      "wrong.json",
      text.replace("\"name\": \"{name}\",", "\"name\": \"{name}\", \"wants\": [\"{wish}\"],"),
    )
    result = run_command("{each("plan", "risks")} wrong.json")
    expect result.exit_code == 1 and result.stdout == "" and result.stderr.contains(blamed)
  })
}
