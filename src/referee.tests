// Judges what the runner prints by the rules in NOTES.md. It's told of each save and of how each
// process will behave, and shares no code with the runner.

// No action falls in the same instant as a save, since saves are a multiple of 50 ms apart and the
// quiet times aren't. Ties have a test of their own in actions.tests.
pub const three_programs = """
  settle = 193ms
  storm_files = 3
  storm_settle = 593ms

  [api]
  build = make api
  run = ./api
  rebuild = api/ lib/
  restart = .env bin/
  reload = views/ api/
  grace = 500ms

  [web]
  build = make web
  run = ./web
  rebuild = lib/
  restart = .env web/
  reload = bin/
  signal = USR1
  grace = 500ms

  [docs]
  run = ./docs
  restart = web/
  reload = views/*.md .env
  signal = USR2
  grace = 500ms
  """

// The same, but each program needs the next, and two have to get ready.
pub const three_in_a_stack = three_programs
  .replace("[api]", "[api]\nneeds = web\nready = check api")
  .replace("[web]", "[web]\nneeds = docs")
  .replace("[docs]", "[docs]\nready = check docs")

pub const try_time = 300ms

pub table App | build_time: Duration? | signal: Str | is_tried_in_stack: Bool {
  api         | 1s                    | "hup"       | true
  web         | 450ms                 | "usr1"      | false
  docs        | none                  | "usr2"      | true
}

type Need = nothing | reload | restart | rebuild  // from weakest to strongest

// What that config asks of each program, worked out by hand.
pub table Saved | path: Str      | api: Need | web: Need | docs: Need {
  page          | "views/a.html" | :reload   | :nothing  | :nothing
  guide         | "views/b.md"   | :reload   | :nothing  | :reload
  source        | "api/a.c"      | :rebuild  | :nothing  | :nothing
  library       | "lib/b.c"      | :rebuild  | :rebuild  | :nothing
  setting       | ".env"         | :restart  | :restart  | :reload
  script        | "web/a.js"     | :nothing  | :restart  | :restart
  binary        | "bin/tool"     | :restart  | :reload   | :nothing
  unrelated     | "README"       | :nothing  | :nothing  | :nothing
}

fn Saved.need(self, app: App) -> Need {
  match app {
    :api => @api
    :web => @web
    :docs => @docs
  }
}

// What a save does to its file. Each way is over in an instant.
pub type Way =
  | edit_it
  | rewrite   // with the same bytes
  | put_back  // after it has been edited

pub type Temper =
  | stubborn  // It survives a reload, and has to be killed.
  | fragile   // It dies of any signal.
  | crashing  // It's stubborn, but exits with 1 after a second.

// What a build writes as it ends, whether or not it passes. README.md rules out writing a source.
pub table Output | file: Saved? {
  nothing        | none
  binary         | some(:binary)
  setting        | some(:setting)
  page           | some(:page)
}

// How a program's next build, copy and try will behave.
pub data Behavior {
  build_passes: Bool = true,
  output: Output = :nothing,
  temper: Temper = :stubborn,
  try_passes: Bool = true,
}

type Copy {
  temper: Temper,
  age: Duration = 0s,
  is_stopping: Bool = false,
  last_reloaded: List<Text> = [],
  is_ready: Bool = true,
  passable_from: Duration? = none,  // the first age at which a try that was begun would pass
}

// Nothing is printed when a copy that's being stopped ends within its grace period.
fn Copy.has_ended_quietly(self) -> Bool {
  @is_stopping and (@temper is :fragile or (@temper is :crashing and @age >= 1s))
}

type Attempt {
  passes: Bool,
  output: Output,
  age: Duration = 0s,
  is_outdated: Bool = false,
  unseen: Set<Text> = Set(),  // the program's saves since it began
}

// A program's last build failed, and since then it has had no change, or only lighter ones.
type Setback = failed | to_be_retried

type Followed {
  next: Behavior = Behavior {},
  owed: Map<Text, Need> = Map(),  // the saves that it hasn't seen, by path
  running: Copy? = Copy { temper: :stubborn, age: 8s },
  missed: List<Text> = [],  // the saves behind a reload that the last copy may have missed
  build: Attempt? = none,
  setback: Setback? = none,
  untold: List<Text> = [],  // the saves that a failed build didn't see, until they've been named
  has_ready_line: Bool,
  has_quit: Bool = false,     // Its last copy ended without being told to.
  has_failed: Bool = false,   // No build has begun since one failed.
  was_loading: Bool = false,  // when the burst began
  was_owed: Bool = false,     // a step, apart from the burst's saves
  do_overs_left: Int = 1,
  has_spare: Bool = true,  // A lighter change during a build may still allow one more.
  is_reload_on_credit: Bool = false,  // If it leads to a start, that's a do-over.
  refused: List<Text> = [],  // the files that it won't start over for, until they've been named
  wait: Wait? = none,  // the one that has been printed since its last save or action
}

type Wait = for_needs | until_ready

fn Followed.is_steady(self) -> Bool {
  @running is some(Copy { is_ready: true, is_stopping: false, .. })
    and @build is none
    and (@need() is :nothing | :reload or @setback == :failed)
}

fn Followed.is_unready(self) -> Bool {
  @running is some(Copy { is_ready: false, is_stopping: false, .. })
}

fn Followed.is_loading(self) -> Bool {
  if @has_ready_line { return @is_unready() }

  // Its age counts from the end of the tick in which it was started, so it's really a little older.
  @running is some(running) and not running.is_stopping and running.age < 5s
}

// What keeps it from the action that it's owed, given its needs that aren't steady (rule 12).
fn Followed.rightful_wait(self, unsteady: [Text]) -> Wait? {
  if @need() is :nothing | :rebuild { return none }
  if @running is some(running) and not running.has_ended_quietly() {
    if running.is_stopping { return none }
    if @need() is :reload {
      return if running.is_ready { none } else { :until_ready }
    }
  }

  if unsteady.is_empty() { none } else { :for_needs }
}

fn Followed.need(self) -> Need { @owed.values().max_by(need => Int(need)) else :nothing }

fn Followed.owe(edit self, path: Str, need: Need) {
  if need is :nothing { return }
  if Int(need) > Int(@owed.get(path) else :nothing) { @owed[path] = need }
  if need is :rebuild and edit @build is some(build) { build.is_outdated = true }
  @setback = if @setback is none or need is :rebuild { none } else { :to_be_retried }
}

// Whether a file that's as it was counts all the same (rule 14).
fn Followed.wants_anyway(self, way: Way, need: Need) -> Bool {
  may_have_read = @was_loading or (@build is not none and need is :rebuild)
  need is not :nothing and (@has_quit or @has_failed or (way is :put_back and may_have_read))
}

// Takes in a burst's files that are as they were and count for it (rule 15). `edited` is the most
// that the burst's other files call for.
fn Followed.take_anyway(edit self, saves: [(Text, Need)], edited: Need, were_builds_on: Bool) {
  is_suspect = @was_owed and were_builds_on
  is_retry = saves != [] and (@has_quit or @has_failed) and not is_suspect
  is_renewed = is_retry or edited is :rebuild or (edited is not :nothing and not is_suspect)
  if is_renewed or (edited is not :nothing and @do_overs_left == 0 and @has_spare) {
    (@do_overs_left, @has_spare, @is_reload_on_credit) = (1, is_renewed, false)
  }

  setbacks = saves.filter(((_, need)) => {
    is_in_build = need is :rebuild and @build?.is_outdated == false
    not is_retry and (is_in_build or Int(need) > Int(@need()))
  })

  if @do_overs_left == 0 {
    @refused = setbacks.map(((path, _)) => copy path).sorted()
  } else if setbacks.any(((_, need)) => need is not :reload) {
    @do_overs_left = 0
  } else if setbacks != [] {
    @is_reload_on_credit = true
  }

  for (path, need) in saves {
    if not @refused.has(path) { @take_save(path, need) }
  }
}

// An action names the saves that call for it, and then the lighter ones (rule 6).
fn Followed.judge_files(self, printed: Str) {
  (causes, covered) = printed.cut_text("; also covers ")
  expect listed(causes) == @owed.keys().filter(path => @owed[path] == @need()).sorted()
  expect (covered.map(text => listed(text)) else [])
    == @owed.keys().filter(path => @owed[path] != @need()).sorted()
}

fn listed(paths: Str) -> List<Text> { paths.split_text(", ").map(path => copy path) }

// Each action has to be just the one that's needed (rule 1). So there's none for a program that's
// owed nothing, and only a build for one whose sources haven't been built (rule 2).
fn Followed.judge_action(edit self, message: Str, unsteady: [Text]) {
  (verb, some(files)) = message.cut_text(" (") else panic("an action has causes: {message}")
  @judge_files(files.trim_suffix(")"))
  if verb is "stop" | "start" { expect unsteady.is_empty() }  // rule 12
  printed_wait = @wait.take()
  if verb == "reload waits until it's ready" or verb == "waiting for {unsteady.join(", ")}" {
    @wait = if verb.starts_with("reload") { :until_ready } else { :for_needs }
    expect @wait == @rightful_wait(unsteady) and @wait != printed_wait
    return
  }

  match verb {
    "reload" => {
      edit running = @running else panic("only a running program is reloaded")
      expect not running.is_stopping and running.is_ready
      running.last_reloaded = @owed.keys()
      expect @need() == :reload
      @owed.clear()
    }
    "stop" => {
      expect @need() == :restart
      edit running = @running else panic("only a running program is stopped")
      expect not running.is_stopping
      running.is_stopping = true
    }
    "start" => {
      expect @need() is :reload | :restart
      expect @running?.has_ended_quietly() else true  // rule 3
      @has_quit = false
      if replace(edit @is_reload_on_credit, false) { @do_overs_left = 0 }
      @running = Copy {
        temper: @next.temper,
        is_ready: not @has_ready_line,
        passable_from: if @next.try_passes { 0s } else { none },
      }

      @owed.clear()
    }
    "build" => {
      expect @need() == :rebuild and @setback.take() != :failed
      expect @build is none or @build?.is_outdated == true
      @has_failed = false
      @build = Attempt { passes: @next.build_passes, output: @next.output }
    }
    "stop the outdated build" => expect @build.take()?.is_outdated == true
    else => panic("there's no action named {verb}")
  }
}

const unseen_prefix = "not built again for changes made while it ran ("

fn Followed.judge(edit self, message: Str, unsteady: [Text]) {
  expect message.starts_with(unseen_prefix) == (@untold != [])
  if message.strip_prefix(unseen_prefix)?.strip_suffix("); save again to retry") is some(files) {
    expect listed(files) == replace(edit @untold, [])
  } else if message.strip_prefix("not starting over again for files that were put back (")
      is some(files) {
    expect listed(files.trim_suffix(")")) == replace(edit @refused, [])
  } else if message == "built" {
    expect @build.take() is some(Attempt { passes: true, is_outdated: false, .. })
    for _, edit need in @owed {
      if need is :rebuild { need = :restart }
    }
  } else if message.starts_with("build failed") {
    build = @build.take() else panic("only a build that has begun fails")
    expect not build.passes and not build.is_outdated
    @untold = build.unseen.keys().sorted()
    @setback = :failed
    @has_failed = true
  } else if message.starts_with("not built again, since") {
    expect replace(edit @setback, :failed) == :to_be_retried
  } else if message.starts_with("killed") {
    expect @running.take()?.is_stopping == true
  } else if message.starts_with("ended") {
    ended = @running.take() else panic("only a running program ends")
    expect ended.temper is :crashing or (ended.temper is :fragile and ended.last_reloaded != [])

    @has_quit = not ended.is_stopping

    // Either way it ended soon after any reload, and may have missed it.
    @missed = ended.last_reloaded
  } else if message.starts_with("reload upgraded to restart") {
    expect @missed != []
    @was_owed = true
    for path in replace(edit @missed, []) { @owe(path, :restart) }
  } else if message == "ready" {
    expect @is_unready()
    edit running = @running else panic("only a running program is unready")
    expect running.passable_from is some(age) and running.age >= age + try_time  // rule 13
    running.is_ready = true
  } else if message == "still not ready (exit code 1)" {
    expect @is_unready()
  } else {
    @judge_action(message, unsteady)
  }
}

// The saves since it was last quiet for long enough, and how long ago the last one was.
type Lull { files: Set<Saved> = Set(), length: Duration = 1h }

fn Lull.is_long_enough(self) -> Bool {
  @length > if @files.size >= 3 { 593ms } else { 193ms }
}

// It begins with every program built and running.
pub type Referee {
  is_stack: Bool,
  programs: List<Followed>,
  lull: Lull = Lull {},
  burst: Map<Saved, Way> = Map(),  // what the saves that haven't been answered yet come to
  were_builds_on: Bool = false,    // when the burst began
  retries: Int = 0,                // since the last save that came while nothing was being built
  // What the actions that were printed should have done to real processes.
  pub readonly commands: List<Text> = [],
  pub readonly signals: List<Text> = [],
}

pub fn Referee.new(is_stack: Bool) -> Referee {
  programs = App.all.map(app => Followed { has_ready_line: is_stack and app.is_tried_in_stack })
  Referee { is_stack, programs }
}

fn Referee.unsteady_needs(self, app: App) -> List<Text> {
  App.all
    .filter(other => @is_stack and Int(other) > Int(app) and not @programs[Int(other)].is_steady())
    .map(other => copy other.name)
    .sorted()
}

// The programs that would have to be killed if they were told to stop now, from the top down.
pub fn Referee.stubborn_ones(self) -> List<App> {
  App.all.filter(app => {
    @programs[Int(app)].running is some(Copy { temper: :stubborn, is_stopping: false, .. })
  })
}

pub fn Referee.foresee(edit self, app: App, next: Behavior) { @programs[Int(app)].next = next }

pub fn Referee.pass(edit self, time: Duration) {
  @lull.length += time
  for edit program in @programs {
    if edit program.running is some(running) {
      running.age += time
      if program.next.try_passes {
        running.passable_from = running.passable_from else running.age
      }
    }

    if edit program.build is some(build) { build.age += time }
  }
}

// Returns the files that were written by builds that have just ended.
pub fn Referee.outputs(self) -> List<Saved> {
  App.all.filter_map(app => {
    build = try @programs[Int(app)].build
    if build.age == app.build_time { build.output.file } else { none }
  })
}

fn Referee.is_building(self) -> Bool { @programs.any(program => program.build is not none) }

pub fn Referee.saved(edit self, file: Saved, way: Way) {
  if file is :unrelated { return }
  if @burst.is_empty() {
    for edit program in @programs {
      program.was_loading = program.is_loading()
      program.was_owed = not program.owed.is_empty() and program.setback != :failed
    }

    @were_builds_on = @programs.any(program => program.was_owed and program.need() is :rebuild)
  }

  @burst[file] = match (@burst.get(file), way) {
    (none, _) => way
    (some(:edit_it), _) | (_, :edit_it) => :edit_it
    else => :put_back  // Two saves can't be told from that.
  }

  if not @is_building() { @retries = 0 }
  if @lull.is_long_enough() { @lull.files.clear() }
  @lull.files.add(file)
  @lull.length = 0s
  if way is :edit_it {
    for app in App.all { @programs[Int(app)].take_save(file.path, file.need(app)) }
  }
}

fn Followed.take_save(edit self, path: Str, need: Need) {
  if need is :nothing { return }
  @owe(path, need)
  @wait = none
  if edit @build is some(build) { build.unseen.add(path) }
}

// Returns the files that are as they were, and count for no program.
fn Referee.end_burst(edit self) -> List<Text> {
  if @burst.is_empty() { return [] }
  burst = replace(edit @burst, Map())
  var unchanged =
    burst.filter_map((file, way) => if way is :edit_it { none } else { copy file.path })
  for app in App.all {
    edit program = @programs[Int(app)]
    edited = burst.filter_map((file, way) => if way is :edit_it { file.need(app) } else { none })
    wanted = burst.filter_map((file, way) => {
      is_wanted = way is not :edit_it and program.wants_anyway(way, file.need(app))
      if is_wanted { (copy file.path, file.need(app)) } else { none }
    })

    program.take_anyway(wanted, edited.max_by(need => Int(need)) else :nothing, @were_builds_on)
    unchanged.retain(path => not wanted.any(save => save.0 == path))
  }

  unchanged.sorted()
}

pub fn Referee.judge(edit self, line: Str) {
  // One of these is the first line after each burst.
  is_about_saves = line.contains("again, since") or line.contains("not starting over")
  if line.starts_with("unchanged") or line.starts_with("plan: ") or is_about_saves {
    unchanged = @end_burst()
    expect line.starts_with("unchanged") == (unchanged != [])
    if unchanged != [] {
      expect line == "unchanged ({unchanged.join(", ")})"
      return
    }
  }

  if line.starts_with("plan: ") or line == "waiting out a storm of changes" { return }
  (name, some(message)) = line.cut_text(": ") else panic("a line is about a program: {line}")
  app = App.from_name(name) else panic("there's no program named {name}")
  if message.starts_with("build (") and @programs[Int(app)].setback is not none { @retries += 1 }
  if message.starts_with("not built again, since") {
    expect @is_building() and @retries >= App.all.size
  }

  unsteady = @unsteady_needs(app)
  @programs[Int(app)].judge(message, unsteady)
  match message.cut_text(" (").0 {
    "build" => @commands.push("make {name}")
    "start" => @commands.push("exec ./{name}")
    "reload" => @signals.push(app.signal)
    "stop" | "stop the outdated build" => @signals.push("term")
    else => return
  }

  expect @lull.is_long_enough()  // rule 5
}

// Once things are quiet, only a failed build or a wait that has been printed may keep a save from
// its program (rule 4).
pub fn Referee.expect_nothing_left_to_do(self) {
  expect @burst.is_empty()
  for app in App.all {
    program = @programs[Int(app)]
    expect program.build is none and program.missed == [] and program.untold + program.refused == []
    if program.running is some(running) {
      expect running.is_stopping == running.has_ended_quietly()
    }

    expect not (program.is_unready() and program.next.try_passes)
    expect program.wait == program.rightful_wait(@unsteady_needs(app))
    expect program.owed.is_empty() or program.setback == :failed or program.wait is not none
  }
}

pub fn Referee.is_all_delivered(self) -> Bool {
  @programs.all(program => program.owed.is_empty() and program.is_steady())
}
