// A wrong option or folder gives exit code 2, and no report.
import server/scenarios { CommandResult, run_command }
import ./reports { sample, with_files }

test "there's no report without a folder" with scenarios {
  with_files([("a.c", "a;\n")], () => {
    expect run_command("top")
      == CommandResult { exit_code: 2, stderr: "howmuch: \"top\": no such file or folder\n" }
    expect run_command("a.c").exit_code == 2
    expect run_command("").exit_code == 2
  })
}

test "a number that's out of range is refused" with scenarios {
  option = each("--quoted=-1", "--similarity 0", "--similarity 101")
  with_files(sample, () => { expect run_command("top {option}").exit_code == 2 })
}

test "a correction that can't apply is refused" with scenarios {
  with_files(sample, () => {
    expect run_command("top --bundled vender") == CommandResult {
      exit_code: 2,
      stderr: "howmuch: --bundled vender matches no source file\n",
    }

    expect run_command("top --bundled '!a'")
      == CommandResult { exit_code: 2, stderr: "howmuch: --bundled !a isn't a valid pattern\n" }
  })
}

test "--exclude is refused as the other patterns are" with scenarios {
  with_files([("top/docs/guide.md", "# Guide\n"), ("top/pay.c", "step1();\n")], () => {
    expect run_command("top --exclude docs")
      == CommandResult { exit_code: 2, stderr: "howmuch: --exclude docs matches no source file\n" }
    expect run_command("top --exclude '!a'")
      == CommandResult { exit_code: 2, stderr: "howmuch: --exclude !a isn't a valid pattern\n" }
  })
}

test "names that can't tell customers apart are refused" with scenarios {
  (options, message): (Str, Str) = each(
    ("acme", "needs at least two names, and is given once for each"),
    ("acme --customer beta --customer ACME", "acme and --customer ACME are the same name"),
    ("acme --customer ''", `"" is empty, or mere punctuation or spacing`),
    ("'_ .' --customer acme", `"_ ." is empty, or mere punctuation or spacing`),
  )

  with_files([("top/a.c", "acme_go();\nbeta_go();\n")], () => {
    expect run_command("top --customer {options}")
      == CommandResult { exit_code: 2, stderr: "howmuch: --customer {message}\n" }
  })
}

test "a set that nothing closes is refused, even if a name has the same text" with scenarios {
  with_files([("top/lib[a/z.c", "z();\n")], () => {
    expect run_command("top --bundled 'lib[a'")
      == CommandResult { exit_code: 2, stderr: "howmuch: --bundled lib[a isn't a valid pattern\n" }
  })
}
