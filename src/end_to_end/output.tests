// Printing and saving the picture, and the options that shape it.
import server/scenarios { read_file, run_command, write_file }
import ../main { after, refusal, with_tool }

test "the picture is printed, or else it's saved and the ranking is printed" with scenarios {
  with_tool(() => {
    printed = run_command("before after").stdout
    expect printed.starts_with("<svg ") and printed.ends_with("</svg>\n")

    saving = run_command("before after -o out.svg")
    expect saving.exit_code == 0 and saving.stdout.contains("1  +82.00 pts")
    expect read_file("out.svg") == printed
  })
}

test "a failed run leaves the profiles and the last picture alone" with scenarios {
  with_tool(() => {
    expect run_command("before after -o ./after")
      == refusal(2, "./after: the output would replace a profile")
    expect read_file("after") == after

    write_file("out.svg", "old")
    expect run_command("- after -o out.svg", input: "bad").exit_code == 1
    expect read_file("out.svg") == "old"
    expect run_command("before after -o nowhere/out.svg").exit_code == 3
  })
}

test "a crash or a failing disk leaves the old picture or the whole new one" with scenarios {
  with_tool(() => {
    write_file("out.svg", "old")
    scenarios.check_all_or_nothing("before after -o out.svg")
  })
}

test "the options shape the picture" with scenarios {
  with_tool(() => {
    svg = run_command("before after --width 2000 --min-width 200 --title v2").stdout
    expect svg.contains(`width="2000"`) and svg.contains(">v2</text>")
    expect svg.contains("<title>(1 small call)") and not svg.contains("<title>cache (vanished)")

    // A vanished call is still listed when its box has been merged.
    expect svg.contains("<g class=\"lost\"><title>cache\n")
    expect run_command("before after {each("--width 899", "--min-width=-1", "--top=-1")}").exit_code
      == 2
  })
}

test "a name can't add markup, or a character that XML forbids" with scenarios {
  with_tool(() => {
    svg = run_command("before -", input: "</title><script>&\u{1} 1").stdout
    expect svg.contains("&lt;/title&gt;&lt;script&gt;&amp;\u{fffd}")
    expect not svg.contains("<script") and not svg.has(1)
  })
}
