// A plan whose program has been built and is running.
fn running() -> Plan {
  var plan = Plan.new(has_build: false)
  _ = plan.advance()
  plan
}

fn Plan.steps(edit self) -> List<Step> {
  var steps = List<Step>()
  while @advance() is some(order) { steps.push(order.step) }
  steps
}

test "a program is built before its first start" {
  var plan = Plan.new(has_build: true)
  expect plan.steps() == [:build]
  expect plan.build_ended(true) == :built
  expect plan.steps() == [:start]
}

test "a restart covers a reload, and waits for the old copy to end" {
  var plan = running()
  plan.add(:file("page.html"), :reload)
  plan.add(:file(".env"), :restart)
  expect plan.steps() == [:stop]
  plan.process_ended()
  expect plan.steps() == [:start]
}

test "a restart that's halfway is upgraded to a rebuild" {
  var plan = running()
  plan.add(:file(".env"), :restart)
  expect plan.steps() == [:stop]
  plan.add(:file("main.c"), :rebuild)
  plan.process_ended()
  expect plan.steps() == [:build]
}

test "after a failed build nothing happens until a change, and then it's built again" {
  var plan = running()
  plan.add(:file("main.c"), :rebuild)
  expect plan.steps() == [:build]
  expect plan.build_ended(false) == :failed
  expect plan.steps() == []
  plan.add(:file("page.html"), each(Action.all))
  expect plan.steps() == [:build]
  expect plan.pending.size == 2
}

test "a build whose source changes is stopped, and doesn't count however it ends" {
  var plan = running()
  plan.add(:file("main.c"), :rebuild)
  expect plan.steps() == [:build]
  plan.add(:file("main.c"), :rebuild)
  expect plan.steps() == [:stop_build]
  expect plan.build_ended(each(true, false)) == :superseded
  expect plan.steps() == [:build]
}

test "a program that has crashed stays down until any change starts it" {
  var plan = running()
  plan.process_ended()
  expect plan.steps() == []
  plan.add(:file("page.html"), :reload)
  expect plan.steps() == [:start]
}
