import test_tabs
import server/scenarios
import ./exchange { accept, arrival, billing, enter, propose, set_up }
import ./main { play }

test "the download has each step's signed gap, and leaves missing counts blank"
    with scenarios, test_tabs {
  play(() => {
    us = set_up()
    enter(us.ann, arrival, 10_000, 9_000)
    enter(us.cy, billing, 7_000, 7_050)
    accept(us.lena, propose(us.cy, "3-3", 30))
    tab = us.lena.open_tab("/")
    tab.click("Download as CSV")
    [file] = tab.downloads() else never
    expect file.name == "gaps-2027-02-28.csv" and file.body.starts_with("\u{feff}")
    expect file.body.utf8_lossy().replace("\"", "").lines() == [
      "Day,Step,Earlier count,Later count,Gap,Unexplained",
      "2027-02-28,Inside Arrival,10000,9000,1000,1000",
      "2027-02-28,Arrival → Auction,9000,,,",
      "2027-02-28,Inside Auction,,,,",
      "2027-02-28,Auction → Billing,,7000,,",
      "2027-02-28,Across missing counts since Arrival sent,9000,7000,2000,2000",
      "2027-02-28,Inside Billing,7000,7050,-50,-20",
    ]
  })
}
