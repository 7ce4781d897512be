// A plan whose program has been built and is running.
fn running() -> Plan {
  var plan = Plan.new(has_build: false)
  _ = plan.advance(are_needs_steady: true)
  plan
}

fn save_of(path: Str) -> Cause { :save(:file(path)) }

fn Plan.steps(edit self) -> List<Step> {
  var steps = List<Step>()
  while @advance(are_needs_steady: true) is some(order) { steps.push(order.step) }
  steps
}

test "a program is built before its first start" {
  var plan = Plan.new(has_build: true)
  expect plan.steps() == [:build]
  expect plan.build_ended(true) == :built
  expect plan.steps() == [:start]
}

test "a restart covers a reload, and waits for the old copy to end" {
  var plan = running()
  plan.add(save_of("page.html"), :reload)
  plan.add(save_of(".env"), :restart)
  expect plan.steps() == [:stop]
  plan.process_ended()
  expect plan.steps() == [:start]
}

test "a restart that's halfway is upgraded to a rebuild" {
  var plan = running()
  plan.add(save_of(".env"), :restart)
  expect plan.steps() == [:stop]
  plan.add(save_of("main.c"), :rebuild)
  plan.process_ended()
  expect plan.steps() == [:build]
}

test "after a failed build nothing happens until a change, and then it's built again" {
  var plan = running()
  plan.add(save_of("main.c"), :rebuild)
  expect plan.steps() == [:build]
  expect plan.build_ended(false) == :failed
  expect plan.steps() == []
  plan.add(save_of("page.html"), each(Action.all))
  expect plan.steps() == [:build]
  expect plan.pending.size == 2
}

test "a build whose source changes is stopped, and doesn't count however it ends" {
  var plan = running()
  plan.add(save_of("main.c"), :rebuild)
  expect plan.steps() == [:build]
  plan.add(save_of("main.c"), :rebuild)
  expect plan.steps() == [:stop_build]
  expect plan.build_ended(each(true, false)) == :superseded
  expect plan.steps() == [:build]
}

test "a program that has crashed stays down until any change starts it" {
  var plan = running()
  plan.process_ended()
  expect plan.steps() == []
  plan.add(save_of("page.html"), :reload)
  expect plan.steps() == [:start]
}

// A model of a developer's machine. It has one file for each action, and knows which version of
// each file the build and the running copy have seen.
type Machine {
  saved: [Int; 3] = [0; 3],  // by action, as is `seen`
  seen: [Int; 3] = [0; 3],
  built: Int = -1,
  building: Int? = none,
  is_alive: Bool = false,
  is_told_to_stop: Bool = false,
}

type Happening = save(Action) | exit | build_passes | build_fails | quiet

fn Machine.obey(edit self, step: Step) {
  source = Int(Action.rebuild)
  needs_restart =
    @seen[source] != @saved[source] or @seen[Int(Action.restart)] != @saved[Int(Action.restart)]
  match step {
    :build => {
      expect @building is none and @built != @saved[source]
      @building = @saved[source]
    }
    :stop_build => expect @building is some(version) and version != @saved[source]
    :stop => {
      expect @is_alive and needs_restart and @built == @saved[source]
      @is_told_to_stop = true
    }
    :start => {
      expect not @is_alive and @built == @saved[source]
      @is_alive = true
      @is_told_to_stop = false
      @seen = @saved
    }
    :reload => {
      expect @is_alive and not needs_restart and @seen != @saved
      @seen[Int(Action.reload)] = @saved[Int(Action.reload)]
    }
  }
}

fn Machine.play(edit self, edit plan: Plan, happening: Happening) {
  match happening {
    :save(action) => {
      @saved[Int(action)] += 1
      plan.add(save_of(action.name), action)
    }
    :exit => if @is_alive {
      @is_alive = false
      plan.process_ended()
    }
    :build_passes | :build_fails => if @building.take() is some(version) {
      if happening is :build_passes { @built = version }
      _ = plan.build_ended(happening is :build_passes)
    }
    :quiet => for step in plan.steps() { @obey(step) }
  }
}

test "no step is needless, and in the end what runs has seen every edit" (
  happenings: List<Happening>,
  last: Action,
) {
  var machine = Machine {}, plan = Plan.new(has_build: true)
  for happening in happenings { machine.play(edit plan, happening) }

  machine.play(edit plan, :save(last))
  for _ in 0..4 {
    machine.play(edit plan, :quiet)
    machine.play(edit plan, :build_passes)
    if machine.is_told_to_stop { machine.play(edit plan, :exit) }
  }

  expect machine.is_alive and machine.seen == machine.saved and plan.pending.is_empty()
}

test "a copy whose main process has ended isn't signaled or stopped, and the next waits for it" {
  var plan = running()
  plan.crashed()
  plan.add(save_of("a"), each(Action.reload, :restart))
  expect plan.steps() == [] and not plan.is_steady()
  plan.process_ended()
  expect plan.steps() == [:start]
}
