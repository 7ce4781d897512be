// Files that are saved just as they were, on a simulated machine.
import exec { Script }
import file_details
import server/scenarios { remove_file, wait, write_file }
import ./edits { Resave, save, top, touch }
import ./projects { filled_project, with_project }
import ./sessions { ends_after, rebuild_for, restart_for, set_command, started, stubborn_server }

with scenarios

test "a file that's touched, rewritten, replaced or made anew with the same bytes causes nothing" {
  with_project(filled_project(), () => {
    var session = started()
    for way in Resave.all {
      way.make("a.c")
      expect session.until_rest() == ["unchanged (a.c)"]
    }

    expect Exec.signals == [] and Exec.calls.size == 2
  })
}

test "a burst's other files cause just what they would alone" {
  with_project(filled_project(), () => {
    var session = started()
    for path in ["a.c", ".env"] { Resave.rewrite.make(path) }
    save(["page"])
    expect session.until_rest() == ["unchanged (.env, a.c)", "plan: reload a", "a: reload (page)"]
    expect Exec.signals == [:hup] and Exec.calls.size == 2
  })
}

test "other bytes or permissions are a change, whatever the size and time, and so is a removal" {
  with_project(filled_project(), () => {
    var session = started()
    before = top().stat(".env") else panic("it's there")
    top().open_to_write(".env").write_at(0, "A=2")
    file_details.set_metadata(top(), ".env", modified: before.modified)
    expect top().stat(".env") == before and session.until_rest() == restart_for(".env")
    write_file(".env", "A=1")
    expect session.until_rest() == restart_for(".env")
    write_file(".env", "A=1")
    expect session.until_rest() == ["unchanged (.env)"]
    file_details.chmod(".env", 0o600)
    expect session.until_rest() == restart_for(".env")
    remove_file(".env")
    expect session.until_rest() == restart_for(".env")
    write_file(".env", "A=1")
    expect session.until_rest() == restart_for(".env")
  })
}

test "switching branch and straight back is a storm that causes nothing" {
  with_project(filled_project(), () => {
    paths = List.filled_by(300, index => "{100 + index}.c")
    for path in paths { write_file(path, "main") }
    var session = started()
    for branch in ["other", "main"] {
      for path in paths { write_file(path, branch) }
      wait(100ms)
    }

    expect session.after(1899ms) == ["waiting out a storm of changes"]
    expect session.until_rest() == [
      "unchanged (100.c, 101.c, 102.c, 103.c, 104.c, 105.c, 106.c, 107.c, 108.c, 109.c and 290 more)",
    ]
  })
}

test "any save starts a program that has ended by itself, and no other program" {
  with_project(filled_project("[b]\nrun = ./b\nrestart = .env"), () => {
    set_command("exec ./a", Script { steps: [:sleep(20s)], code: each(0, 1) })
    var session = started()
    _ = session.until_rest()
    set_command("exec ./a", stubborn_server)
    touch(".env")
    expect session.until_rest() == ["plan: start a", "a: start (.env)"]
    touch(".env")
    expect session.until_rest() == ["unchanged (.env)"]
  })
}

test "any save retries a failed build, and each of the burst's saves is named" {
  with_project(filled_project(), () => {
    var session = started()
    set_command("make", ends_after(1s, 2))
    save(["z.c"])
    _ = session.until_rest()
    touch("z.c")
    expect session.until_rest()[..2] == ["plan: rebuild a", "a: build (z.c)"]
    save([".env"])
    for path in ["a.c", "page"] { touch(path) }
    expect session.until_rest()[..2]
      == ["plan: rebuild a", "a: build (a.c, z.c; also covers .env, page)"]
  })
}

test "an empty file, one of over 16 MiB, a pipe and one that can't be read always count" {
  with_project(filled_project(), () => {
    write_file("x.bin", List.filled(16_777_216, u8(1)))
    write_file("y.bin", List.filled(16_777_217, u8(1)))
    file_details.make_pipe("p.bin", 0o644)
    save(["secret.bin"])
    file_details.chmod("secret.bin", 0o200)
    var session = started()
    for path in ["x.bin", "y.bin"] { touch(path) }
    expect session.until_rest() == ["unchanged (x.bin)"] + restart_for("y.bin")
    for path in ["kick", "p.bin", "secret.bin"] {
      touch(path)
      expect session.until_rest() == restart_for(path)
    }
  })
}

test "a build's output that's as it was leaves the program that uses it alone" {
  with_project(filled_project("[b]\nrun = ./b\nrestart = gen"), () => {
    var session = started()
    save(["a.c"])
    expect session.after(1210ms) == rebuild_for("a.c")[..2]
    Resave.rewrite.make("gen")
    expect session.until_rest() == ["unchanged (gen)"] + rebuild_for("a.c")[2..]
  })
}

test "a save that changes nothing neither stops a build nor drops what's pending" {
  with_project(filled_project(), () => {
    var session = started()
    save(["a.c"])
    _ = session.after(500ms)
    each(Resave.all).make("a.c")
    expect session.until_rest() == ["unchanged (a.c)"] + rebuild_for("a.c")[2..]
  })
}

test "a program that's only down until its needs are steady takes no unchanged file" {
  with_project(filled_project("needs = b\n[b]\nrun = ./b\nready = check b"), () => {
    set_command("check b", Script { code: 1 })
    var session = started()
    for path in ["a.c", ".env"] { touch(path) }
    set_command("check b", Script {})
    expect session.until_rest().filter(line => not line.starts_with("b: "))
      == ["unchanged (.env, a.c)", "a: start (first run)"]
  })
}
