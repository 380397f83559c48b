// Options that each interpreter's manual allows before its script.
table Usage | interpreter: Str | options: Str                                       | inline: Str {
  sh        | "/bin/sh"        | "-e,-eu,-o errexit,+o noglob,+x"                   | "-c,-ec"
  bash      | "bash"           | "-euo pipefail,-O extglob,--norc,--rcfile a/rc,-l" | "-c,-lc,-cl"
  python    | "python3.11"     | "-u,-W ignore,-Wonce,-X dev,-uX utf8,-E,-Xpycache=a/c" | "-c,-uc"
  node      | "node"           | "-r a/hook,--require hook,--import hook,--inspect=9229" | "-e,-p,--eval"
  perl      | "perl"           | "-w,-I a/lib,-Ia/site,-MFile::Spec,-c"             | "-e,-E,-ne"
  ruby      | "ruby"           | "-w,-I lib,-r set,-rset,-C a/dir,-W0"              | "-e,-ne"
  lua       | "lua5.4"         | "-W,-l socket,-lsocket,-E"                         | "-e"
}

fn Usage.command(self, choices: [u8]) -> List<Text> {
  options = @options.split(',').list()
  var command: List<Text> = [@interpreter]
  for choice in choices {
    command += options[Int(choice) % options.size].words().map(word => copy word)
  }

  command
}

test "an interpreter is named for its script, whatever options come first" (
  usage: Usage,
  choices: List<u8>,
) {
  expect program_name(usage.command(choices) + ["rov/sonar.x", "-c", "depth"]) == "sonar.x"
}

test "it keeps its own name if its code is on the command line" (usage: Usage, choices: List<u8>) {
  for option in usage.inline.split(',') {
    command = usage.command(choices) + [option, "cd /rov/; run", "depth"]
    expect program_name(command) == file_name(usage.interpreter)
  }
}
