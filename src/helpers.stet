// What is routinely run below one member, or below no member.
import ./process { Words }

pub data Helpers {
  programs: Set<Text> = Set(),   // These came or went below it in a quiet time, or are ignored.
  commands: Set<Words> = Set(),  // These are the whole commands of those that came or went.
}

// Anyone may run the programs in `ignored`.
pub fn Helpers.new(take commands: Set<Words>, ignored: [Text]) -> Helpers {
  programs = Set.of(commands.map(command => process.program_name(command)))
  Helpers { programs: Set.of(ignored).union(programs), commands }
}

// All of the other's helpers are among these.
pub spec fn Helpers.knows(self, other: Helpers) -> Bool {
  (every program in other.programs { @programs.has(program) })
    and every command in other.commands { @commands.has(command) }
}

// Each of these is a helper of one of the two.
pub spec fn Helpers.knows_only(self, one: Helpers, other: Helpers) -> Bool {
  (every program in @programs { one.programs.has(program) or other.programs.has(program) })
    and every command in @commands { one.commands.has(command) or other.commands.has(command) }
}

pub fn Helpers.learn_from(edit self, other: Helpers) {
  claim @knows(old self) and @knows(other) and @knows_only(old self, other)

  @programs.add_all(other.programs)
  @commands.add_all(other.commands)
}
