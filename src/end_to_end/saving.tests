// OUT is written whole or not at all, whatever fails and whoever else is writing it.
import server/scenarios {
  CommandResult, check_all_or_nothing, check_concurrent, main_host, read_file, run_command,
  write_file,
}
import ../samples { sentence, unended }
import ./tool { bad, good, one_passed, with_tool }

test "--fix leaves OUT alone if the input can't be read" with scenarios {
  with_tool(() => {
    expect run_command("--fix {each("good", "out")} gone")
      == CommandResult { exit_code: 2, stderr: "conllu: \"gone\": no such file or folder\n" }
    expect read_file("good") == good and read_file("out") is none
  })
}

test "--fix reports no mends if OUT can't be written" with scenarios {
  with_tool(() => {
    expect run_command("--fix gone/out bad")
      == CommandResult { exit_code: 2, stderr: "conllu: \"gone/out\": no such file or folder\n" }

    main_host().edit_disk(disk => disk.free_bytes = 10)
    result = run_command("--fix bad -", input: "\n{good}")
    expect result.exit_code == 2 and result.stdout == "" and result.stderr.lines().size == 1
    expect read_file("bad") == bad
  })
}

test "--fix leaves OUT as it was whenever the disk makes it fail" with scenarios {
  with_tool(() => {
    passing = each(0..12)
    main_host().edit_disk(disk => disk.failing_changes = [passing])
    result = run_command("--fix bad good")
    expect result.exit_code == if result.stderr == one_passed { 0 } else { 2 }
    expect read_file("bad") == if result.exit_code == 0 { good } else { bad }
  })
}

test "--fix writes OUT whole or not at all, whatever fails" with scenarios {
  with_tool(() => {
    write_file("in", unended(sentence("a", "Hi")) + unended(sentence("b", "Yo")))
    check_all_or_nothing("--fix {each("in", "good", "out")} in")
  })
}

test "two runs of --fix can write one file at the same time" with scenarios {
  with_tool(() => {
    write_file("in", unended(sentence("a", "Hi")) + unended(sentence("b", "Yo")))
    check_concurrent("--fix in in", "--fix in in")
    check_concurrent("--fix out in", "--fix out good")
  })
}
