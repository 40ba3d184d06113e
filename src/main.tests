// What the tests in end_to_end/ share. They run the real main on a simulated machine.
import server/scenarios { CommandResult, read_file, run_command }

pub const before = "main 10\nmain;parse 30\nmain;render 50\nmain;cache 10\n"
pub const after = "main 20\nmain;parse 60\nmain;parse;regex 820\nmain;render 100\n"

// Runs `scene` on a machine that has these profiles, in the files "before" and "after".
pub fn with_profiles(first: Str, second: Str, scene: fn()) {
  scenarios.run(main, autostart: false, files: [("before", first), ("after", second)], scene)
}

// The same, with the two sample profiles above.
pub fn with_tool(scene: fn()) { with_profiles(before, after, scene) }

// Checks what's printed for these two profiles, and that a picture is saved.
pub fn expect_summary(first: Str, second: Str, options: Str, summary: Str) {
  with_profiles(first, second, () => {
    expect run_command("before after {options} -o graph.svg") == CommandResult { stdout: summary }
    expect read_file("graph.svg") is some(svg) and svg.ends_with("</svg>\n")
  })
}

pub fn refusal(exit_code: u8, message: Str) -> CommandResult {
  CommandResult { exit_code, stderr: "flamediff: {message}\n" }
}
