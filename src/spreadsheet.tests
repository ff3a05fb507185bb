import csv
import server/scenarios { TestClient, anonymous }
import ./main { play }
import ./setup/actions { accept, accept_estimate, end, estimate, hand_in, send_back }
import ./setup/agencies { play_in_2028, sample_agency }
import ./setup/old_stores { play_before_reasons }

pub fn sheet_for(person: TestClient) -> List<List<Text>> {
  csv.rows(person.get("/plan.csv").body.replace("\u{feff}", ""), ',')
}

// This is none if the sheet has no such row.
pub fn why_in_sheet(person: TestClient, title: Str) -> Text? {
  row = try sheet_for(person).first_where(cells => cells[0] == title)
  row[12]
}

// It has 2,000 characters, and some take more than a byte.
pub fn longest_reason() -> Text {
  "{"The café's dish is sold. ".repeat(79)}It stood under the baobab"
}

test "the spreadsheet has each accepted project and the totals, for those signed in"
    with scenarios {
  play(() => {
    lines = sample_agency().kofi
      .get("/plan.csv").body
      .replace("\"", "")
      .lines()
      .map(line => Text(line.trim()))
    expect lines.size == 8
    expect lines[0].ends_with("Lead,2027,2028,2029,2030,2031,2032,2033,2034,2035,2036,Why")
    expect lines[4]
      == "Baobab-1 satellite,Amina,0.00,0.00,9.00,14.00,8.00,3.00,3.00,3.00,3.00,3.00,"
    expect lines[5] == "Committed,,13.00,14.00,14.50,18.00,12.00,7.00,7.00,7.00,7.00,7.00,"
    expect lines[6].starts_with("Ceiling,,18.00,20.00,")
      and lines[7].starts_with("Room left,,5.00,6.00,7.50,")
    expect anonymous().get("/plan.csv").status() == 401
  })
}

test "an accepted estimate's reason follows the tenth year, and the totals have none"
    with scenarios {
  play_in_2028(it => {
    expect sheet_for(it.director)[0][11..] == ["2037", "Why"]
    estimate(it.amina, it.station(), [6, 7], 1.5, reason: "Steel costs more.")
    accept_estimate(it.director, it.station())
    send_back(it.director, it.lab())

    sheet = sheet_for(it.director)
    expect sheet[1].join("|") == "Ground station|Amina|7.00|{"1.50|".repeat(9)}Steel costs more."
    expect sheet[2..].map(row => "{row[0]}|{row[12]}")
      == ["Satellite|", "Committed|", "Ceiling|", "Room left|"]
    expect sheet_for(it.amina) == sheet

    // Another lead's differs only in that it has no reason.
    var without_reason = copy sheet
    without_reason[1][12] = ""
    expect sheet_for(it.kofi) == without_reason
  })
}

test "a reason is in one cell, and is guarded as a project's name is" with scenarios {
  play_in_2028(it => {
    (reason, cell) = each(
      ("=1+1, \"roughly\"\nAsk Zoë.", "'=1+1, \"roughly\"\nAsk Zoë."),
      ("Sold.\n=1+1", "Sold.\n'=1+1"),
      ("@SUM(A1)", "'@SUM(A1)"),
      ("007", "'007"),
    )
    accept(it.director, hand_in(it.kofi, reason, [0], 0), 2037)
    end(it.director, it.station(), reason: reason)

    sheet = sheet_for(it.director)
    expect sheet.size == 7 and sheet.all(row => row.size == 13)
    expect sheet[1][12] == cell and sheet[3][0] == cell
  })
}

test "the spreadsheet has all of the longest reason" with scenarios {
  play_in_2028(it => {
    expect longest_reason().char_count() == 2_000
    end(it.director, it.station(), reason: longest_reason())
    expect why_in_sheet(it.director, "Ground station") == longest_reason()
  })
}

test "the spreadsheet has a reason that the last release saved" with scenarios {
  play_before_reasons(it => {
    expect why_in_sheet(it.director, "Ground station") == "Steel costs more."
    expect why_in_sheet(it.director, "Test lab") is none
  })
}
