import test_tabs { BrowserTab }
import server/scenarios { TestClient, becomes_true, wait }
import ./helpers/actions { accept, enter, propose, sheet_of, sheet_rows }
import ./helpers/exchange { arrival, auction, billing, enter_usual_counts, set_up }
import ./helpers/screens { download_days, stats }
import ./helpers/settled_day { settled_sunday }
import ./helpers/values { february }
import ./main { play }
import ./pipeline

test "the download has each step's signed gap, and leaves missing counts blank"
    with scenarios, test_tabs {
  play(() => {
    us = set_up()
    enter(us.ann, arrival, 10_000, 9_000)
    enter(us.cy, billing, 7_000, 7_050)
    accept(us.lena, propose(us.cy, "3-3", 30))
    tab = us.lena.open_tab("/")
    tab.click("Download as CSV")
    [file] = tab.downloads() else never
    expect file.name == "gaps-2027-02-28.csv" and file.body.starts_with("\u{feff}")
    expect file.body.utf8_lossy().replace("\"", "").lines() == [
      "Day,Step,Earlier count,Later count,Gap,Unexplained,Limit,Verdict,Closed",
      "2027-02-28,Inside Arrival,10000,9000,1000,1000,0,over,no",
      "2027-02-28,Arrival → Auction,9000,,,,,,no",
      "2027-02-28,Inside Auction,,,,,,,no",
      "2027-02-28,Auction → Billing,,7000,,,,,no",
      "2027-02-28,Across missing counts since Arrival sent,9000,7000,2000,2000,,,no",
      "2027-02-28,Inside Billing,7000,7050,-50,-20,0,over,no",
    ]
  })
}

test "the download has each known gap's limit and verdict" with scenarios {
  play(() => {
    us = settled_sunday()
    expect sheet_rows(us.bo)[..2] == [
      "2027-02-28,Inside Arrival,1000000,900000,100000,0,0,clear,no",
      "2027-02-28,Arrival → Filtering,900000,899550,450,450,450,within,no",
    ]

    enter(us.cy, billing, none, 800_401)
    expect sheet_rows(us.bo)[3..] == [
      "2027-02-28,Filtering → Billing,800000,,,,,,no",
      "2027-02-28,Inside Billing,,800401,,,,,no",
      "2027-02-28,Across missing counts since Filtering sent,800000,800401,-401,-401,,,no",
    ]
  })
}

fn five_rows_for(days: [Int]) -> List<Text> {
  days.flat_map(day => List.filled(5, "{february(day)}"))
}

test "the download has just the overview's days, when its period ends in days with no stages"
    with scenarios, test_tabs {
  play(() => {
    us = set_up()
    for day in 22..=28 { enter_usual_counts(us, day: february(day)) }
    for stage in [arrival, auction, billing] {
      us.admin.send(Server.pipeline.set_retired(stage, true))
    }

    wait(72h)
    tab = us.lena.open_tab("/")
    tab.click("7 days")
    expect tab.is_visible("Feb 25, 2027 to Feb 28, 2027") and stats(tab)[0] == "15,600"
    expect download_days(tab) == five_rows_for([25, 26, 27, 28])
    expect tab.downloads()[0].name == "gaps-2027-02-28.csv"
  })
}

test "or when the first day still counted has moved, and the screen hasn't heard yet"
    with scenarios, test_tabs {
  play(() => {
    us = set_up()
    for day in 27..=28 { enter(us.ann, arrival, 9, 5, day: february(day)) }
    tab = us.lena.open_tab("/")
    tab.set_network(:offline)
    (day, count) = each((26, some(9)), (27, none))
    enter(us.ann, arrival, count, count, day: february(day))
    expect tab.is_visible("Feb 27, 2027 to Feb 28, 2027")
    expect download_days(tab) == five_rows_for([27, 28])
  })
}
