// Runs the command with --known and --remember.
import tasks
import server/scenarios {
  check_all_or_nothing, check_concurrent, read_file, run_command, start_command, write_file,
}
import ../main { with_tool }
import ./helpers {
  bounces, delivery, digest_of, header, refused, run_log, section, without_section, write_log,
}

// The texts of the new templates that a run prints.
fn new_templates(options: Str, log: Str) -> List<Text> {
  entries = section(digest_of(log, options), "NEW TEMPLATES")
  entries.lines().filter(line => not line.starts_with(" ")).map(line => copy line)
}

test "a template is new until it's remembered" with scenarios {
  with_tool(() => {
    monday = bounces(["550 <ann@x.example> is gone, id 1f"])
    tuesday = bounces(["550 ann is gone, id 2e", "550 go away"])
    expect new_templates("--known seen --remember", monday) == ["550 <recipient> is gone, id <id>"]
    expect new_templates("--known seen", tuesday) == ["550 go away"]
    expect new_templates("--known seen --remember", tuesday) == ["550 go away"]
    expect new_templates("--known seen", tuesday) == ["none"]
    expect read_file("seen") == """
      # bounce-digest known templates, version 1
      550 <recipient> is gone, id <id>
      550 go away

      """
  })
}

test "--remember lists every new template, and --top still limits the rest" with scenarios {
  with_tool(() => {
    replies = ["550 5.1.1 User unknown", "552 5.2.2 Mailbox full", "554 Not today"]
    monday = bounces([replies[0]] + replies[..])
    tuesday = bounces(replies[..] + ["553 Go away", "451 Greylisted"])
    expect new_templates("--known seen --remember --top 1", monday) == replies.map(it => copy it)
    expect new_templates("--known seen --top 1", tuesday) == ["451 Greylisted", "... and 1 more"]
  })
}

type Code = Int where 550 <= it < 570
type Codes = List<Code> where it.size <= 20

// Replies with different codes never share a template.
fn bounces_with(codes: [Code]) -> Text {
  replies = codes.map(code => "{code} {if code % 2 == 0 { "No such user" } else { "No" }}")
  bounces(replies.map(reply => reply[..]))
}

test "a run lists as new just what it adds to the file, whatever --top is" (
  earlier: Codes,
  later: Codes,
) with scenarios {
  with_tool(() => {
    _ = run_log(bounces_with(earlier), "--known seen --remember")
    before = read_file("seen") else panic("it was saved")
    log = bounces_with(later + List.filled_by(12, at => Code(550 + at)))
    all = new_templates("--known seen --top 99", log)
    for top in ["", "--top 1", "--top 3"] {
      write_file("seen", before)
      expect new_templates("--known seen --remember {top}", log) == all
      expect read_file("seen") == before + if all == ["none"] { "" } else { all.join("\n") + "\n" }

      write_file("seen", before)
      looked = digest_of(log, "--known seen {top}")
      remembered = digest_of(log, "--known seen --remember {top}")
      expect without_section(remembered, "NEW TEMPLATES")
        == without_section(looked, "NEW TEMPLATES")
    }
  })
}

test "a template isn't new just because a run has more or fewer of its variants" with scenarios {
  with_tool(() => {
    one = bounces(["550 list a is held"])
    four = bounces([
      "550 list a is held", "550 list b is held", "550 list c is held", "550 list d is held",
    ])
    expect new_templates("--known seen --remember", one) == ["550 list a is held"]
    expect new_templates("--known seen --remember", four) == ["none"]
    expect new_templates("--known seen", bounces(["550 list z is held"])) == ["none"]
  })
}

test "a template isn't new just because its recipient's name is one of its words" with scenarios {
  with_tool(() => {
    log = bounces(["550 No such user here"])
    expect new_templates("--known seen --remember", log) == ["550 No such user here"]
    expect new_templates("--known seen", log.replace("ann@", "user@")) == ["none"]
  })
}

test "a wrong --known is refused, and left alone" with scenarios {
  with_tool(() => {
    expect run_command("--known log.csv --remember log.csv")
      == refused("log.csv: this isn't a file of known templates")
    expect read_file("log.csv") == header + delivery

    write_file("notes.txt", "Call the postmaster\n")
    expect run_log(bounces(["550 5.1.1 User unknown"]), "--known notes.txt --remember")
      == refused("notes.txt: this isn't a file of known templates")
    expect read_file("notes.txt") == "Call the postmaster\n"

    expect run_command("--known gone log.csv") == refused("gone: no such file or folder")
    expect run_command("--remember log.csv").stderr.contains("--remember needs --known")
  })
}

test "nothing is remembered if the digest couldn't be printed" with scenarios {
  with_tool(() => {
    process = start_command("--known seen --remember log.csv")
    process.close_output()
    expect process.wait_for_exit(1m) == 3 and read_file("seen") is none
  })
}

test "runs at the same time keep each other's templates" with scenarios {
  with_tool(() => {
    replies = ["550 one", "550 two", "550 three"]
    simulate(only: [], () => {
      _ = tasks.map(replies, reply => new_templates("--known seen --remember", bounces([reply])))
    })

    expect new_templates("--known seen", bounces(replies)) == ["none"]
  })
}

test "two runs at once act as if one ran after the other" with scenarios {
  with_tool(() => {
    write_log("one.csv", bounces(["550 one"]))
    write_log("two.csv", bounces(["550 two"]))
    write_log("both.csv", bounces(["550 one", "550 two"]))
    write_file("seen", "")
    check_concurrent(
      "--known seen --remember one.csv",
      each("--known seen --remember two.csv", "--known seen one.csv"),
      reads: ["--known seen both.csv"],
    )
  })
}

test "whatever fails, the known templates are the old ones or the new ones" with scenarios {
  with_tool(() => {
    _ = new_templates("--known seen --remember", bounces(["550 one"]))
    write_log("two.csv", bounces(["550 one", "550 two"]))
    check_all_or_nothing("--known seen --remember two.csv", reads: ["--known seen two.csv"])
  })
}
