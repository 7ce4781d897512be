// Reads the file that lists the programs and their rules.
import graph
import time
import unix { SignalKind }
import ./burst { Timing }
import ./pattern_mistakes
import ./patterns { InvalidPattern, Patterns }
import ./plan { Action }
import ./saves { Subject }

pub data Config { ignored: Patterns, timing: Timing = Timing {}, programs: List<Program> = [] }

pub data Program {
  name: Text,
  run: Text = "",
  build: Text? = none,
  reload_on: Patterns = Patterns(),
  restart_on: Patterns = Patterns(),
  rebuild_on: Patterns = Patterns(),
  reload_signal: SignalKind = :hup,
  grace: Duration = 5s,  // between SIGTERM and SIGKILL
  named_needs: List<Text> = [],
  // The positions of all the programs that it needs, directly or not, nearest first.
  needs: List<Size> = [],
  ready: Text? = none,
  ready_timeout: Duration? = none,
}

pub data Invalid { line_number: Int?, problem: Text }

type BadLine { problem: Text }

// Git's own files, and the backups, swap files and locks that editors keep beside a source.
const always_ignored: List<Text> = [".git", "*~", ".*.sw?", ".#*", "#*#"]

// Returns the strongest action whose patterns have this file.
pub fn Program.action_for(self, path: Str) -> Action? {
  claim (result == :rebuild) == @rebuild_on.has(path)
  claim (result == :restart) == (@restart_on.has(path) and not @rebuild_on.has(path))
  claim (result is none)
    == not (@reload_on.has(path) or @restart_on.has(path) or @rebuild_on.has(path))

  if @rebuild_on.has(path) { return :rebuild }
  if @restart_on.has(path) { return :restart }
  if @reload_on.has(path) { :reload } else { none }
}

// A folder stands for whatever may have been in it, and lost events only stand for sources.
pub fn Program.action_for_save(self, subject: Subject) -> Action? {
  claim if subject is :file(path) { result == @action_for(path) }

  match subject {
    :file(path) => @action_for(path)
    :folder(folder) => @action_for_any_in(folder)
    :lost_events => if @rebuild_on.is_empty() { none } else { :rebuild }
  }
}

fn Program.action_for_any_in(self, folder: Str) -> Action? {
  if @rebuild_on.may_have_any_in(folder) { return :rebuild }
  if @restart_on.may_have_any_in(folder) { return :restart }
  if @reload_on.may_have_any_in(folder) { :reload } else { none }
}

// The programs' positions, each after all that it needs, since it has more needs than any of them.
pub fn start_order(programs: [Program]) -> List<Size> {
  List.filled_by(programs.size, index => Size(index)).sorted_by(index => programs[index].needs.size)
}

pub fn parse(text: Str) -> Config {
  var config = Config { ignored: Patterns() }, keys_seen = Set<Text>()
  for index, line in text.lines() {
    config.read_line(line.trim(), edit keys_seen) catch e {
      fail Invalid { line_number: index + 1, problem: e.problem }
    }
  }

  // These come last, so that an exception such as `!src/` can't override them.
  for pattern in always_ignored {
    config.ignored.add(pattern) catch _ { panic("the built-in patterns are valid") }
  }

  if config.what_is_missing() is some(problem) { fail Invalid { line_number: none, problem } }
  config.resolve_needs()
  config
}

fn Config.read_line(edit self, line: Str, edit keys_seen: Set<Text>) {
  if line.is_empty() or line.starts_with("#") { return }
  if line.has(0) { fail BadLine { problem: "a line can't contain a NUL" } }
  if line.starts_with("[") and line.ends_with("]") {
    keys_seen.clear()
    return @add_program(line.trim_prefix("[").trim_suffix("]"))
  }

  (before, some(after)) = line.cut('=')
    else fail BadLine { problem: "expected [name] or key = value" }

  key = before.trim()
  value = after.trim()
  if value.is_empty() { fail BadLine { problem: "{key} has no value" } }
  is_list = key is "ignore" | "reload" | "restart" | "rebuild" | "needs"
  if not keys_seen.add(key) and not is_list { fail BadLine { problem: "{key} is set twice" } }
  if edit @programs.last() is some(program) { program.set(key, value) } else { @set(key, value) }
}

fn Config.add_program(edit self, name: Str) {
  if name.is_empty() or not name.bytes.all(c => c.is_letter() or c.is_digit() or c is '-' | '_') {
    fail BadLine { problem: "a program's name is made of letters, digits, - and _" }
  }

  if @programs.any(program => program.name == name) {
    fail BadLine { problem: "there's already a program named {name}" }
  }

  @programs.push(Program { name })
}

fn Config.set(edit self, key: Str, value: Str) {
  match key {
    "ignore" => add_patterns(edit @ignored, value, selects: false)
    "settle" => @timing.settle = parse_duration(value)
    "storm_settle" => @timing.storm_settle = parse_duration(value)
    "storm_files" => @timing.storm_files = parse_count(value)
    else => fail BadLine { problem: "{key} isn't a setting that goes above the first [program]" }
  }
}

fn Program.set(edit self, key: Str, value: Str) {
  match key {
    "run" => @run = value
    "build" => @build = value
    "reload" => add_patterns(edit @reload_on, value)
    "restart" => add_patterns(edit @restart_on, value)
    "rebuild" => add_patterns(edit @rebuild_on, value)
    "signal" => @reload_signal = parse_signal(value)
    "grace" => @grace = parse_duration(value)
    "needs" => for name in value.words() { @named_needs.push(name) }
    "ready" => @ready = value
    "ready_timeout" => {
      @ready_timeout = parse_duration(value)
      if @ready_timeout == 0s { fail BadLine { problem: "ready_timeout can't be zero" } }
    }
    else => fail BadLine { problem: "{key} isn't a setting of a program" }
  }
}

fn Config.what_is_missing(self) -> Text? {
  if @programs.is_empty() { return "there's no [program]" }
  for program in @programs {
    if program.run.is_empty() { return "{program.name} has no run command" }
    if program.build is none and not program.rebuild_on.is_empty() {
      return "{program.name} has rebuild patterns but no build command"
    }

    if program.ready is none and program.ready_timeout is not none {
      return "{program.name} has a ready_timeout but no ready command"
    }
  }

  none
}

// Works out each program's `needs` from the names that were given.
fn Config.resolve_needs(edit self) {
  var direct = List<List<Size>>(), edges = List<(Text, Text)>()
  for program in @programs {
    direct.push(program.named_needs.map(name => @find_need(program, name)))
    for name in program.named_needs { edges.push((program.name, name)) }
  }

  if graph.dependency_order(@programs.map(program => copy program.name), edges) is :cycle(names) {
    problem = "the needs go in a circle: {names.join(" needs ")} needs {names[0]}"
    fail Invalid { line_number: none, problem }
  }

  for index, edit program in @programs {
    program.needs = graph.reachable(direct[index], need => direct[need]).keys()
  }
}

fn Config.find_need(self, program: Program, name: Str) -> Size {
  @programs.find_where(other => other.name == name) else fail Invalid {
    line_number: none,
    problem: "{program.name} needs {name}, but there's no such program",
  }
}

fn add_patterns(edit patterns: Patterns, value: Str, selects: Bool = true) {
  for word in value.words() {
    if word.starts_with("#") {
      fail BadLine { problem: "a comment needs a line of its own" }
    }

    if pattern_mistakes.find(word, selects) is some(mistake) {
      fail BadLine { problem: "{word} {mistake.advice}" }
    }

    patterns.add(word) catch InvalidPattern(e) {
      fail BadLine { problem: "{e.pattern} isn't a pattern for paths inside this folder" }
    }
  }
}

fn parse_signal(value: Str) -> SignalKind {
  name = value.lower_ascii()
  if SignalKind.from_name(name.trim_prefix("sig")) is some(signal) and signal.can_be_received {
    // A real-time signal reaches a child in a tree as another signal, such as SIGINT or SIGKILL.
    if signal.number < SignalKind.rt0.number { return signal }
  }

  fail BadLine { problem: "{value} isn't a signal to reload by, such as HUP or USR1" }
}

fn parse_duration(value: Str) -> Duration {
  if time.parse_duration(value) is some(duration) and duration >= 0s { return duration }
  fail BadLine { problem: "{value} isn't a length of time, such as 200ms or 5s" }
}

fn parse_count(value: Str) -> Int {
  if value.to_int() is some(count) and count >= 1 { return count }
  fail BadLine { problem: "{value} isn't a whole number above 0" }
}
