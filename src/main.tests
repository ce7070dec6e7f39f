// What the tests in end_to_end/ share. They run the real main and the real C code on a simulated
// machine, with a file for each subject. A new test of a command goes in its subject's file, and a
// helper or a drill only goes here if several of those files use it.
import server/scenarios { CommandResult }

// Runs a test's commands on a machine that has this drill in the file d.csv.
pub fn with_file(text: Str, scene: fn()) {
  scenarios.run(main, autostart: false, files: [("d.csv", text)], scene)
}

pub fn with_drill(rows: Str, scene: fn()) { with_file("set,performer,x,y\n{rows}", scene) }

pub fn with_counts(rows: Str, scene: fn()) { with_file("set,performer,x,y,counts\n{rows}", scene) }

// The printed drill is in p.csv, and the revised one in d.csv.
pub fn with_revision(printed: Str, revised: Str, scene: fn()) {
  with_file(revised, () => {
    scenarios.write_file("p.csv", printed)
    scene()
  })
}

pub fn refusal(message: Str) -> CommandResult {
  CommandResult { exit_code: 2, stderr: "coords: {message}\n" }
}

// The warnings of these slips in d.csv.
pub fn slip_warnings(messages: [Text]) -> Text {
  messages.map(message => "coords: d.csv: {message}\n").join("")
}

pub const pair_rows = "1,T1,-2.1,30\n1,T2,2.1,30\n2,T2,16,0\n"

// The new sheets even the first rank by counting C from the sideline, an inch from C's old spot. C
// then holds, which leaves the second rank uneven, though the old sheets have it even. Set 2 also
// has two shared spots.
pub const inch_off_drill = """
  set,performer,x,y,rank
  1,A,-16.1,12,first
  1,B,-16.1,14,first
  1,C,-16.1,16,first
  2,C,-16.1,16,second
  2,D,-16.1,24,second
  2,E,-16.1,32,second
  2,L,-16.1,40,second
  2,F,-40,0,
  2,G,-40.1,0,
  2,H,-48,0,
  2,I,-48,0,
  2,J,-56,0,
  2,K,-56.25,0,
  """
