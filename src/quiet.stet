// Learns who a system's members are, and what they do when they're left alone.
import ./helpers { Helpers }
import ./process { Inode, Link, ProcessId, Protocol, Words }
import ./recording { Life, Recording }
import ./upkeep { Upkeep }

// A process that was there for the whole quiet time.
pub data Member {
  name: Text,  // This is unique, and names the same part of the system in every launch.
  program: Text,
  command: List<Text>,
  id: ProcessId,
  parent: ProcessId?,
  busiest: Int,
  sustained: Int,  // This is its CPU use in its busiest stretch of half a recovery.
  restarts: Bool,
  stops: Bool,
  hides_sockets: Bool,
  steady: Map<Inode, Link>,  // It kept these sockets open.

  // These three go by a socket's pattern, and say what it may open, what it may close, and what it
  // has to keep up even so.
  passing_sockets: Set<Link>,  // It opened or closed sockets like these.
  closes: Map<Link, Size>,     // It closed sockets like these, and kept this many like them open.
  upkeep: Map<Link, Upkeep>,   // It never went without sockets like these for long.

  runs_helpers: Bool,  // This is true even if they were all too quick to be seen.
  helpers: Helpers,
}

pub data Baseline {
  members: List<Member>,
  strays: Helpers,  // These are the helpers that came or went below no member.
  ignored: Set<Text>,
  bystanders: Set<ProcessId> = Set(),  // The system started these in a round of checks.
}

// The member has the peaks and the passing sockets that this process showed, and no others.
spec fn Member.describes(self, life: Life, quiet: Recording) -> Bool {
  @id == life.id
    and @program == life.program()
    and @busiest == life.busiest()
    and @sustained == quiet.sustained_cpu(life)
    and @restarts == life.has_restarted
    and @stops == life.was_stopped
    and (@runs_helpers or life.endings == 0)
    and (every _, socket in life.sockets {
      quiet.is_throughout(socket.seen) or @passing_sockets.has(socket.link.pattern())
    })
    and (every link in @passing_sockets {
      any _, socket in life.sockets { socket.link.pattern() == link }
    })
    and every _, socket in life.sockets {
      socket.seen.last >= life.seen.last or @closes.has(socket.link.pattern())
    }
}

// The programs in `ignored` are never members, and count as helpers that anyone may run.
// A bystander that stays is neither a member nor a helper.
pub fn learn(quiet: Recording, ignored: [Text], bystanders: [ProcessId] = []) -> Baseline {
  // Each member is one process that stayed, and is named for its program.
  claim every member in result.members {
    member.name.starts_with(member.program) and any _, life in quiet.lives {
      quiet.is_throughout(life.seen) and member.describes(life, quiet)
    }
  }

  lives = quiet.lives.values()
  stayers = lives.filter(
    life => quiet.is_throughout(life.seen)
      and not ignored.has(life.program())
      and not bystanders.has(life.id)
  )
  ids = Set.of(stayers.map(life => life.id))

  // A trial may see any part of a helper's life, so every owner learns every command it had.
  var ran = Map<ProcessId?, Set<Words>>()
  for life in lives {
    if ids.has(life.id) or (bystanders.has(life.id) and quiet.is_throughout(life.seen)) { continue }
    for owner in quiet.owners(life, ids) {
      edit commands = ran.get_or_insert(owner, Set())
      commands.add_all(life.former_commands)
      commands.add(life.command)
    }
  }

  Baseline {
    members: stayers.map(life => {
      member_of(
        life,
        quiet,
        unique_name(life, stayers),
        Helpers(ran.get(life.id) else Set(), ignored),
      )
    }),
    strays: Helpers(ran.get(none) else Set(), ignored),
    ignored: Set.of(ignored),
    bystanders: Set.of(bystanders),
  }
}

fn member_of(life: Life, quiet: Recording, name: Str, take helpers: Helpers) -> Member {
  claim result.name == name and result.describes(life, quiet)

  Member {
    name,
    program: life.program(),
    command: life.command,
    id: life.id,
    parent: life.parent,
    busiest: life.busiest(),
    sustained: quiet.sustained_cpu(life),
    restarts: life.has_restarted,
    stops: life.was_stopped,
    hides_sockets: life.hides_sockets,
    steady: quiet.held_sockets(life),
    passing_sockets: Set.of(life.sockets.filter_map((_, socket) => {
      if quiet.is_throughout(socket.seen) { none } else { socket.link.pattern() }
    })),
    closes: closings(quiet, life),
    upkeep: upkeep.learn(quiet, life),
    runs_helpers: life.endings > 0 or not helpers.commands.is_empty(),
    helpers,
  }
}

fn closings(quiet: Recording, life: Life) -> Map<Link, Size> {
  claim every _, socket in life.sockets {
    socket.seen.last >= life.seen.last or result.has(socket.link.pattern())
  }

  closed = Set.of(life.sockets.filter_map((_, socket) => {
    if socket.seen.last < life.seen.last { socket.link.pattern() } else { none }
  }))

  held = quiet.held_sockets(life)
  Map.of(closed.keys(), link => (link, held.count((_, other) => other.pattern() == link)))
}

// A passing socket looks steady if it lasts through one quiet time. This returns how many of the
// steady ones with a pattern are of that kind, since another quiet time showed them closing.
pub fn Member.passing_count(self, pattern: Link) -> Int {
  claim if not @closes.has(pattern) { result == 0 }
  claim if @closes.get(pattern) is some(kept) {
    result + kept >= @steady.count((_, link) => link.pattern() == pattern)
  }

  kept = @closes.get(pattern) else return 0
  max(@steady.count((_, link) => link.pattern() == pattern) - kept, 0)
}

pub fn Member.is_routine_socket(self, link: Link) -> Bool { @passing_sockets.has(link.pattern()) }

// Copies of one program are numbered. A program's name has no slash, so "a/1" can't be another's.
fn unique_name(life: Life, all: [Life]) -> Text {
  claim result.starts_with(life.program())

  copies = all.filter(other => other.program() == life.program())
  place = copies.find_where(other => other.id == life.id) else panic("a life is among its copies")
  if copies.size == 1 { life.program() } else { "{life.program()}/{place + 1}" }
}

// A user can name one member, or all the copies of a program.
pub fn Member.is_called(self, name: Str) -> Bool { @name == name or @program == name }

spec fn Baseline.runs(self, program: Str, name: Str) -> Bool {
  any member in @members { member.program == program and member.name == name }
}

// Gives a relaunched system's members the names that they had the first time, or returns none if
// it doesn't run the same programs. Copies may start in another order, so they're matched by their
// arguments, and only by their order if those have changed too.
pub fn Baseline.renamed_like(self, first: Baseline) -> Baseline? {
  // Only the names change, and each is one that the same program had in the first launch.
  claim if result is some(renamed) {
    renamed.members.size == @members.size == first.members.size
      and identical(renamed.strays, @strays)
      and every at, member in renamed.members {
        identical(member, Member { ..@members[at], name: member.name })
          and first.runs(member.program, member.name)
      }
  }

  if @members.size != first.members.size { return none }
  var unused = copy first.members, names = Map<Int, Text>()
  for must_match_arguments in [true, false] {
    invariant are_fair(names, unused, self, first)

    for place, member in @members {
      if names.has(place) { continue }
      found = unused.find_where(other => {
        other.program == member.program
          and (other.command == member.command or not must_match_arguments)
      })

      if found is some(at) { names[place] = unused.remove(at).name }
    }
  }

  var renamed = copy self
  for place, edit member in renamed.members { member.name = try names.get(place) }
  renamed
}

spec fn are_fair(names: Map<Int, Text>, unused: [Member], now: Baseline, first: Baseline) -> Bool {
  (every member in unused { first.runs(member.program, member.name) })
    and every place, name in names {
      now.members.get(place) is some(member) and first.runs(member.program, name)
    }
}

pub fn Baseline.member(self, name: Str) -> read Member? {
  @members.first_where(member => member.name == name)
}

// Returns what a member routinely runs, or with none, what's routinely run below no member.
pub fn Baseline.helpers_of(self, starter: read Member?) -> read Helpers {
  if starter is some(member) { member.helpers } else { @strays }
}

fn Baseline.namesake(self, name: Str) -> read Member {
  @member(name) else panic("every launch has the same names")
}

// All that's routine for `other` is routine for this member.
pub spec fn Member.knows(self, other: Member) -> Bool {
  @name == other.name
    and @busiest >= other.busiest
    and @sustained >= other.sustained
    and (@restarts or not other.restarts)
    and (@stops or not other.stops)
    and (@runs_helpers or not other.runs_helpers)
    and @helpers.knows(other.helpers)
    and (every link in other.passing_sockets { @passing_sockets.has(link) })
    and (every link, kept in other.closes { @closes.get(link) is some(own) and own <= kept })
    and asks_no_more(@upkeep, other.upkeep)
}

// The addresses may be those of two launches.
spec fn asks_no_more(one: Map<Link, Upkeep>, other: Map<Link, Upkeep>) -> Bool {
  every link, own in one {
    any known, theirs in other { process.is_alike(link, known) and own.count <= theirs.count }
  }
}

// Each member knows the routine of its namesake in `other`, and the strays are known too.
pub spec fn Baseline.knows(self, other: Baseline) -> Bool {
  @strays.knows(other.strays) and every member in @members {
    any namesake in other.members { member.knows(namesake) }
  }
}

// This is the same process as `before`, and has forgotten nothing.
pub spec fn Member.follows(self, before: Member) -> Bool {
  @id == before.id and @program == before.program and @knows(before)
}

pub spec fn Baseline.follows(self, before: Baseline) -> Bool {
  @members.size == before.members.size
    and @strays.knows(before.strays)
    and every at, member in @members { member.follows(before.members[at]) }
}

pub proof fn still_knows(later: Baseline, earlier: Baseline, other: Baseline) {
  require later.follows(earlier), earlier.knows(other)
  claim later.knows(other)
}

// Nothing is routine for this member unless it was for one of the two, perhaps at another address.
spec fn Member.knows_only(self, one: Member, other: Member) -> Bool {
  @busiest <= max(one.busiest, other.busiest)
    and @sustained <= max(one.sustained, other.sustained)
    and (not @restarts or one.restarts or other.restarts)
    and (not @stops or one.stops or other.stops)
    and (not @runs_helpers or one.runs_helpers or other.runs_helpers)
    and @helpers.knows_only(one.helpers, other.helpers)
    and (every link in @passing_sockets {
      one.passing_sockets.has(link)
        or any known in other.passing_sockets { process.is_alike(link, known) }
    })
    and every link, kept in @closes {
      one.closes.get(link) == kept
        or any known, count in other.closes { process.is_alike(link, known) and count == kept }
    }
}

// Adds what was routine in another launch, whose members have the same names.
pub fn Baseline.with_routine_of(take self, other: Baseline) -> Baseline {
  // Nothing that either launch showed is lost.
  claim result.follows(old self) and result.knows(other)

  // A member learns from nobody but its namesake.
  claim every at, member in result.members {
    other.member(member.name) is some(namesake) and member.knows_only((old @members)[at], namesake)
  }

  claim result.strays.knows_only(old @strays, other.strays)

  moves = @moves_since(other)
  @strays.learn_from(other.strays)
  for edit member in @members { member.learn_from(other.namesake(member.name), moves) }
  self
}

fn Member.learn_from(edit self, namesake: Member, moves: Moves) {
  claim @follows(old self)
  claim if @name == namesake.name { @knows(namesake) }
  claim @knows_only(old self, namesake)

  @busiest = max(@busiest, namesake.busiest)
  @sustained = max(@sustained, namesake.sustained)
  @restarts = @restarts or namesake.restarts
  @stops = @stops or namesake.stops
  for link in namesake.passing_sockets {
    @passing_sockets.add(link)
    @passing_sockets.add(moved(link, moves))
  }

  for link, kept in namesake.closes {
    keep_fewest(edit @closes, link, kept)
    keep_fewest(edit @closes, moved(link, moves), kept)
  }

  @upkeep = upkeep.common(@upkeep, with_moves(namesake.upkeep, moves))
  @runs_helpers = @runs_helpers or namesake.runs_helpers
  @helpers.learn_from(namesake.helpers)
}

fn keep_fewest(edit closes: Map<Link, Size>, link: Link, kept: Size) {
  closes[link] = min(closes.get(link) else kept, kept)
}

fn with_moves(known: Map<Link, Upkeep>, moves: Moves) -> Map<Link, Upkeep> {
  claim asks_no_more(result, known)

  var found = copy known
  for link, kept in known { found[moved(link, moves)] = kept }
  found
}

// These are 0.0.0.0 and ::, as /proc shows them.
const any_hosts: List<Text> = ["0".repeat(8), "0".repeat(32)]

type Moves = Map<(Protocol, Text), Text>

fn moved(link: Link, moves: Moves) -> Link {
  claim process.is_alike(result, link)

  if moves.get((link.protocol, link.address)) is some(address) { return Link { ..link, address } }

  // A listener on every host is reached at any of them, by its port.
  (host, some(port)) = link.address.cut(':') else return link
  for any_host in any_hosts {
    if moves.get((link.protocol, "{any_host}:{port}"))?.cut(':') is some((_, some(new_port))) {
      return Link { ..link, address: "{host}:{new_port}" }
    }
  }

  link
}

// A port that the kernel picks is new in each launch. This pairs each member's kept links that
// have changed, in order, and returns what each address of the other launch has become.
fn Baseline.moves_since(self, other: Baseline) -> Moves {
  var moves: Moves = Map()
  for member in @members {
    before = other.namesake(member.name).kept_links()
    now = member.kept_links()
    var heirs = now.difference(before).keys()
    for link in before.difference(now) {
      heir = heirs.remove(heirs.find_where(each => process.is_alike(each, link)) else continue)

      // A client may have connected in another order, so the listener's word counts for more.
      place = (link.protocol, link.address)
      if link.side is :listening or not moves.has(place) { moves[place] = heir.address }
    }
  }

  moves
}

// Returns the links of its steady sockets, and of those that it keeps up. A pattern that leaves out
// a picked number is no address, so it can't move.
fn Member.kept_links(self) -> Set<Link> {
  Set.of(@steady.values() + @upkeep.keys().filter(link => not link.is_picked))
}

// Names a member that hasn't made all the connections that it made in the first launch. One whose
// sockets come and go is let off, since its count depends on when it was watched.
pub fn Baseline.less_connected_than(self, first: Baseline) -> Text? {
  // Nothing lets a member off but passing sockets of its own, in one of these two quiet times.
  claim (result is none) == every member in @members {
    if first.member(member.name) is some(original) and member.steady.size < original.steady.size {
      member.passing_sockets.size + original.passing_sockets.size > 0
    }
  }

  lacking = @members.first_where(member => {
    first.member(member.name) is some(original)
      and member.passing_sockets.is_empty()
      and original.passing_sockets.is_empty()
      and member.steady.size < original.steady.size
  })

  copy lacking?.name
}
