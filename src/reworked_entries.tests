// Tests that a value is called the clerk's earlier entry only if the host left that entry whole.
import server/scenarios { run_command }
import ./helpers { expect_rows, replayed, with_tool }
import ./protocol { Layout }
import ./terminal_model { ClerkEntry, HostOrder, Model, Shape }
import ./wording

const capped = """
  session 1 20
  host erase
    field protected "Amount" field input
  end
  reply ENTER
    at 1 9 "7200.00"
  end
  reply PF1
  end
  host write
    at 1 9 "5000"
  end
  reply PF2
  end
  reply ENTER
    at 1 9 "4500.00"
  end
  host write
    at 1 9 "4400.50"
  end
  reply PF3
  end
  end session
  """

test "an amount that the host partly painted over isn't credited to the clerk" with scenarios {
  with_tool([], () => {
    result = run_command("-", input: capped)
    expect result.exit_code == 0
    expect result.stdout.lines().filter(line => line.starts_with("  1,9 ")) == [
      `  1,9    entered   Amount "7200.00"`,
      `  1,9    kept      Amount "7200.00" (showed the clerk's entry from form 1)`,
      `  1,9    kept      Amount "5000.00" (the host reworked the clerk's entry from form 1)`,
      `  1,9    entered   Amount "4500.00" (was "5000.00"; the host reworked the clerk's entry from form 1)`,
      `  1,9    kept      Amount "4400.50"`,
    ]

    html = run_command("- -f html", input: capped).stdout
    expect html.count("<p>showed the clerk&#39;s entry from form 1</p>") == 1
    expect html.count("<p>the host reworked the clerk&#39;s entry from form 1</p>") == 2
  })
}

test "the JSON says that a value is reworked, even if only the clerk's spaces are left"
    with scenarios {
  input = """
    session 1 10
    host erase
      field input
    end
    reply ENTER
      at 1 2 "JONES   "
    end
    host write
      at 1 2 "SMITH"
    end
    reply ENTER
    end
    end session
    """
  with_tool([], () => {
    lines = run_command("- -f json", input: input).stdout.lines()
    expect lines[1].contains(`"displayed":"","carried_from":[],"is_reworked":false,"is_partly`)
    expect lines[2].contains(
      `"displayed":"SMITH   ","carried_from":[1],"is_reworked":true,"is_partly`
    )
  })
}

test "an entry that's partly emptied, added to, split or joined is reworked" with scenarios {
  input = """
    session 6 12
    host erase
      at 1 1 field input
      at 2 1 field input
      at 3 1 field input
      at 4 1 field input
      at 5 1 field input
      at 6 1 field input
    end
    reply ENTER
      at 1 2 "17200"
      at 2 2 "450"
      at 3 2 "114-20931"
      at 4 2 "Ann"
      at 6 2 "Rent"
    end
    reply ENTER
      at 5 2 "Lee"
    end
    host write
      at 1 2 repeat "" until 1 3    # partly emptied
      at 2 5 "00"                   # added to
      at 3 5 field input            # split
      at 5 1 repeat "" until 5 2    # joined
      at 6 9 field protected        # a shorter field, but the entry is whole
    end
    reply PF5
    end
    end session
    """
  expect_rows("-", input, 0, [
    `-,1,,ENTER,no,1,2,,entered,,17200,17200,`,
    `-,1,,ENTER,no,2,2,,entered,,450,450,`,
    `-,1,,ENTER,no,3,2,,entered,,114-20931,114-20931,`,
    `-,1,,ENTER,no,4,2,,entered,,Ann,Ann,`,
    `-,1,,ENTER,no,5,2,,kept,,,,`,
    `-,1,,ENTER,no,6,2,,entered,,Rent,Rent,`,
    `-,2,,ENTER,no,1,2,,kept,17200,,17200,showed the clerk's entry from form 1`,
    `-,2,,ENTER,no,2,2,,kept,450,,450,showed the clerk's entry from form 1`,
    `-,2,,ENTER,no,3,2,,kept,114-20931,,114-20931,showed the clerk's entry from form 1`,
    `-,2,,ENTER,no,4,2,,kept,Ann,,Ann,showed the clerk's entry from form 1`,
    `-,2,,ENTER,no,5,2,,entered,,Lee,Lee,`,
    `-,2,,ENTER,no,6,2,,kept,Rent,,Rent,showed the clerk's entry from form 1`,
    `-,3,,PF5,no,1,2,,kept,7200,,7200,the host reworked the clerk's entry from form 1`,
    `-,3,,PF5,no,2,2,,kept,45000,,45000,the host reworked the clerk's entry from form 1`,
    `-,3,,PF5,no,3,2,,kept,114,,114,the host reworked the clerk's entry from form 1`,
    `-,3,,PF5,no,3,6,,kept,20931,,20931,the host reworked the clerk's entry from form 1`,
    `-,3,,PF5,no,4,2,,kept,Ann         Lee,,Ann         Lee,the host reworked the clerk's entry from form 1; the host reworked the clerk's entry from form 2`,
    `-,3,,PF5,no,6,2,,kept,Rent,,Rent,showed the clerk's entry from form 1`,
  ])
}

const small_screen = Layout { rows: 3, columns: 12 }

test "an entry is reworked by any change to it, even one that leaves the same characters" {
  (orders, displayed, is_reworked) = each(
    (`at 1 2 "a"`, "abab", true),
    (`at 1 6 " "`, "abab ", true),
    (`at 1 4 repeat "" until 1 6`, "ab", true),
    (`at 1 5 field input hidden`, "aba", true),
    (`at 1 1 field protected`, "abab", false),
    (`at 1 1 repeat "" until 1 2`, "abab", false),
    ("at 1 7 field input hidden\nend\nhost write\nat 1 7 repeat \"\" until 1 8", "abab", false),
  )

  entering = "host erase\nfield input\nend\nreply ENTER\nat 1 2 \"abab\"\nend\n"
  records = "{entering}host write\n{orders}\nend\nreply PF1\nend"
  shown = replayed(small_screen, records)[1].fields[0]
  expect (shown.displayed, shown.carried_from, shown.is_reworked) == (displayed, [1], is_reworked)
}

test "when the host merges fields, each earlier form is named once, in order" {
  records = """
    host erase
      field input "ab" field input
    end
    reply ENTER
      at 1 5 "cd"
    end
    reply ENTER
      at 1 2 "ef"
    end
    host write
      at 1 4 "-"
    end
    reply ENTER
    end
    """
  pages = replayed(small_screen, records)
  expect pages[2].fields.map(field => (field.status, field.displayed, field.carried_from))
    == [(:kept, "ef-cd", [1, 2])]
  expect pages[2].rows[0][2..5].map(glyph => glyph.ink) == [:carried, :input, :carried]
}

// The clerk's entries, and the host's answer to them.
data Exchange { entries: List<ClerkEntry>, orders: FewOrders }
type FewOrders = List<HostOrder> where it.size <= 3

// The model never makes a character twice, so a value that equals an entry is that very entry.
test "a value is credited to the clerk exactly when it's what the clerk entered" (
  shape: Shape,
  painting: List<HostOrder>,
  exchanges: List<Exchange>,
) {
  var model = Model.new(shape)
  model.take_step(:write(painting))
  for exchange in exchanges {
    model.take_step(:enter(exchange.entries))
    model.take_step(:write(exchange.orders))
  }

  model.take_step(:enter([]))
  forms = replayed(Layout { rows: shape.rows, columns: shape.columns }, model.lines.join("\n"))
  for field in forms.flat_map(submitted => submitted.fields) {
    for source in forms {
      was_entered =
        field.displayed != "" and source.fields.any(earlier => earlier.entered == field.displayed)
      has_some = source.fields.any(earlier => {
        (earlier.entered else "").chars.any(character => field.displayed.chars.has(character))
      })

      entry = "the clerk's entry from form {source.number}"
      expect wording.remarks_on(field).has("showed {entry}") == was_entered
      expect wording.remarks_on(field).has("the host reworked {entry}")
        == (has_some and not was_entered)
    }
  }
}
