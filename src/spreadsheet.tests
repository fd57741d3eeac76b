import test_tabs
import server/scenarios { TestClient }
import ./exchange { accept, arrival, billing, enter, propose, set_up }
import ./main { play }
import ./usual_day { usual_sunday }

test "the download has each step's signed gap, and leaves missing counts blank"
    with scenarios, test_tabs {
  play(() => {
    us = set_up()
    enter(us.ann, arrival, 10_000, 9_000)
    enter(us.cy, billing, 7_000, 7_050)
    accept(us.lena, propose(us.cy, "3-3", 30))
    tab = us.lena.open_tab("/")
    tab.click("Download as CSV")
    [file] = tab.downloads() else never
    expect file.name == "gaps-2027-02-28.csv" and file.body.starts_with("\u{feff}")
    expect file.body.utf8_lossy().replace("\"", "").lines() == [
      "Day,Step,Earlier count,Later count,Gap,Unexplained,Limit,Verdict,Closed",
      "2027-02-28,Inside Arrival,10000,9000,1000,1000,0,over,no",
      "2027-02-28,Arrival → Auction,9000,,,,,,no",
      "2027-02-28,Inside Auction,,,,,,,no",
      "2027-02-28,Auction → Billing,,7000,,,,,no",
      "2027-02-28,Across missing counts since Arrival sent,9000,7000,2000,2000,,,no",
      "2027-02-28,Inside Billing,7000,7050,-50,-20,0,over,no",
    ]
  })
}

// The last week's rows, without their headings.
pub fn sheet_rows(viewer: TestClient) -> List<Text> {
  sheet = viewer.send(Server.spreadsheet.of_period(Period { length: 7 })).replace("\"", "")
  sheet.lines()[1..].map(line => Text(line))
}

test "the download has each known gap's limit and verdict" with scenarios {
  play(() => {
    us = usual_sunday()
    expect sheet_rows(us.bo)[..2] == [
      "2027-02-28,Inside Arrival,1000000,900000,100000,0,0,clear,no",
      "2027-02-28,Arrival → Filtering,900000,899550,450,450,450,within,no",
    ]

    enter(us.cy, billing, none, 800_401)
    expect sheet_rows(us.bo)[3..] == [
      "2027-02-28,Filtering → Billing,800000,,,,,,no",
      "2027-02-28,Inside Billing,,800401,,,,,no",
      "2027-02-28,Across missing counts since Filtering sent,800000,800401,-401,-401,,,no",
    ]
  })
}
