import ./plan { Cause }

fn build_for(files: [(Text, Action)]) -> Order {
  Order {
    step: :build,
    changes: Map.of(files, ((path, action)) => (Cause.save(:file(path)), action)),
  }
}

test "an order names its causes apart from the lighter changes" {
  build = build_for([("a.html", :reload), ("a.c", :rebuild), ("b.c", :rebuild), ("c.c", :rebuild)])
  expect order(build, 3) == "build (a.c, b.c, c.c; also covers a.html)"
  expect order(build, 1) == "build (a.c and 2 more; also covers a.html)"
}

test "a list is sorted before it's cut short, with the first run first" {
  var build = build_for([("z.c", :rebuild), ("z", :reload), (".a.c", :rebuild), ("a", :reload)])
  build.changes[:startup] = :rebuild
  expect order(build, 2) == "build (first run, .a.c and 1 more; also covers a, z)"
  expect files([:file("b"), :file("c"), :file("a")], 2) == "a, b and 1 more"
}

test "a blind spot is named as a folder, and sorted by that name" {
  expect files([:folder("a"), :file("a.c"), :lost_events, :file(".env")], 9) == "./, .env, a.c, a/"
}

test "a file's name can't forge a line or control the terminal" {
  expect order(build_for([("a\nb\u{1b}.c", :rebuild)]), 1) == "build (a\u{fffd}b\u{fffd}.c)"
}

expect ending(:killed(11)) == "killed by SIGSEGV"
