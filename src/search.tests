// Tests a search's results as a whole: its matches, its gaps and its exit code.
import json
import server/scenarios { CommandResult, main_host, read_file, run_command, write_file }
import ./helpers { JsonForm, pages, run_with_failure, search_opening, with_tool }
import ./samples { Filter, Filters, as_arguments, menu, mixed_archive, tills_with_gaps }
import ./terminal_model { SecretSession }

test "no gap stops a search, and a gap outranks a flag" with scenarios {
  with_tool(mixed_archive, () => {
    main_host().edit_disk(disk => { disk.denied = ["menu"] })
    expect run_command("search menu in/b.session in/a.session in/c.session menu") == CommandResult {
      exit_code: 3,
      stdout: """
        {search_opening}
        Session "in/a.session" "Torn"
        {pages("in/a.session").join("")}
        Session "in/c.session" "Whole"
        {pages("in/c.session").join("")}
        NOT FULLY SEARCHED "menu": can't be read
        NOT FULLY SEARCHED "in/b.session": not a session
        NOT FULLY SEARCHED "in/a.session": line 22: expected a row and a column that are on the screen
        INCOMPLETE search: files 4, forms 3, matches 3.

        """,
      stderr: "recover-forms: search: gaps: 3\n",
    }
  })
}

test "the HTML is one document, with no repeated id" with scenarios {
  with_tool(mixed_archive, () => {
    html = run_command("search menu in/c.session -f html").stdout
    expect html.starts_with("<!doctype html>") and html.count("<!doctype") == 1
    expect html.contains("<h1>Search results</h1>") and html.count("<style>") == 1
    expect html.contains("Session &quot;in/c.session&quot; &quot;Whole&quot;")
    expect html.split_text(` id="`).list()[1..].map(rest => rest.cut('"').0)
      == ["file-1-form-1", "file-2-form-1", "file-2-form-2"]
  })
}

const tills_html: Str = embed "golden/tills.html"

test "the HTML has each session with its matches, and then the gaps" with scenarios {
  with_tool(tills_with_gaps, () => {
    result = run_command("search in --entered .00 --format html")
    expect result.stdout == tills_html and result.exit_code == 3
  })
}

test "a failed read is a gap that keeps the earlier forms, and a failed write never is"
    with scenarios {
  with_tool(mixed_archive, () => {
    // The comment puts the file's last line beyond its first read.
    write_file("long", menu.replace("end session", "#{" ".repeat(70_000)}\nend session"))
    page = "{search_opening}\nSession \"long\"\n{pages("long")[0]}"
    complete = "{page}\nEnd of search: files 1, forms 1, matches 1.\n"
    gap = "\nNOT FULLY SEARCHED \"long\": can't be read\nINCOMPLETE search: files 1,"

    var outcomes = Set<(Int, Text)>()
    for call in 0..50 {
      write_file("old", "kept\n")
      code = run_with_failure("search long --out old", call).exit_code
      outcomes.add((code, read_file("old") else panic("the output was lost")))
    }

    expected: List<(Int, Text)> = [
      (0, complete),
      (2, "kept\n"),
      (2, complete),  // The last sync failed.
      (3, "{search_opening}{gap} forms 0, matches 0.\n"),
      (3, "{page}{gap} forms 1, matches 1.\n"),
    ]
    expect outcomes == Set.of(expected)
  })
}

test "whichever disk call fails, a search is whole or says that it isn't" with scenarios {
  with_tool([], () => {
    for name in ["a/1", "b"] { write_file("tree/{name}.session", menu) }
    sound = run_command("search tree")
    for call in 0..50 {
      result = run_with_failure("search tree", call)
      expect result == sound or (result.exit_code == 3 and result.stdout.contains("\nINCOMPLETE"))
    }
  })
}

test "the JSON has each session with its matches, and then the gaps" with scenarios {
  with_tool(mixed_archive, () => {
    result = run_command("search in/c.session in --text 207- --format json")
    expected: List<Text> = [
      `{"type":"session","path":"in/c.session","title":"Whole","rows":2,"columns":20}`,
      run_command("in/c.session -f json").stdout.lines()[1],
      `{"type":"session","path":"in/a.session","title":"Torn","rows":2,"columns":20}`,
      run_command("in/a.session -f json").stdout.lines()[1],
      `{"type":"gap","path":"in/a.session",`
        + `"reason":"line 22: expected a row and a column that are on the screen"}`,
      `{"type":"gap","path":"in/b.session","reason":"not a session"}`,
      `{"type":"search_end","files":3,"forms":3,"matches":2,"is_complete":false}`,
    ]
    expect result.exit_code == 3 and result.stdout == expected.join("\n") + "\n"
  })
}

type SecretSessions = List<SecretSession> where 1 <= it.size <= 3

fn passes(found: JsonForm, filter: Filter) -> Bool {
  entered = found.fields.map(field => field.entered else "")
  others = found.fields.map(field => field.displayed)
    + found.fields.map(field => field.submitted)
    + found.fields.flat_map(field => field.flags.map(flag => flag.text))
  match filter {
    :text(snippet) => (entered + others).join("\n").contains(snippet.text())
    :entered(snippet) => entered.join("\n").contains(snippet.text())
    :flagged => found.is_flagged
  }
}

test "a search gives what recovering each session and filtering its forms would" (
  sessions: SecretSessions,
  filters: Filters,
) with scenarios {
  with_tool([], () => {
    var expected = List<Text>(), gaps = List<Text>(), forms = 0, matches = 0, has_flag = false
    for index, generated in sessions {
      path = "tree/{index}.session"
      write_file(path, generated.text(none))
      alone = run_command("{path} -f json")
      lines = alone.stdout.lines().map(line => "{line}")
      matching = lines[1..lines.size - 1].filter(
        line => filters.all(filter => passes(json.decode<JsonForm>(line), filter))
      )
      if not matching.is_empty() {
        expected.push(lines[0].replace(`"title"`, "\"path\":\"{path}\",\"title\""))
        expected.extend(matching)
      }

      if alone.exit_code == 3 {
        reason = alone.stderr.trim_prefix("recover-forms: {path}: ").trim()
        gaps.push("\{\"type\":\"gap\",\"path\":\"{path}\",\"reason\":\"{reason}\"}")
      }

      forms += lines.size - 2
      matches += matching.size
      has_flag = has_flag or matching.any(line => line.contains(`"is_flagged":true`))
    }

    last = "\{\"type\":\"search_end\",\"files\":{sessions.size},\"forms\":{forms},"
      + "\"matches\":{matches},\"is_complete\":{gaps.is_empty()}}\n"
    result = run_command("search tree -f json {as_arguments(filters)}")
    expect result.stdout == (expected + gaps + [last]).join("\n")
    expect result.exit_code == if gaps.size > 0 { 3 } else if has_flag { 1 } else { 0 }
  })
}

fn html_sections(document: Str) -> List<Text> {
  document.split_text("<section").list()[1..].map(rest => "{rest.cut_text("</section>").0}")
}

test "a search's pages are those of the session alone, but for their ids" (generated: SecretSession)
    with scenarios {
  with_tool([], () => {
    write_file("one", generated.text(none))
    expect pages("search one") == pages("one")
    expect html_sections(run_command("search one -f html").stdout.replace("file-1-", ""))
      == html_sections(run_command("one -f html").stdout)
  })
}
