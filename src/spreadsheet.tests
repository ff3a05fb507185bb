import server/scenarios { anonymous }
import ./main { play }
import ./scenes/sample { sample_agency }

test "the spreadsheet has each accepted project and the totals, for those signed in"
    with scenarios {
  play(() => {
    lines = sample_agency().kofi
      .get("/plan.csv").body
      .replace("\"", "")
      .lines()
      .map(line => Text(line.trim()))
    expect lines.size == 8
    expect lines[0].ends_with("Lead,2027,2028,2029,2030,2031,2032,2033,2034,2035,2036")
    expect lines[4] == "Baobab-1 satellite,Amina,0.00,0.00,9.00,14.00,8.00,3.00,3.00,3.00,3.00,3.00"
    expect lines[5] == "Committed,,13.00,14.00,14.50,18.00,12.00,7.00,7.00,7.00,7.00,7.00"
    expect lines[6].starts_with("Ceiling,,18.00,20.00,")
      and lines[7].starts_with("Room left,,5.00,6.00,7.50,")
    expect anonymous().get("/plan.csv").status() == 401
  })
}
