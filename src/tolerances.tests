import test_tabs { BrowserTab, css }
import server/scenarios { kill, start }
import ./helpers/actions { close_days, enter, reopen_day }
import ./helpers/exchange { arrival, auction, billing, set_up }
import ./helpers/screens { drawer }
import ./helpers/settled_day { filtering, set_up_with_filtering }
import ./helpers/values { february, saturday, sunday }
import ./main { play }
import ./pipeline

with scenarios, test_tabs

fn todays_tolerances(tab: BrowserTab) -> List<Text> { tab.texts(css(".tolerances .number")) }

fn setting_rows(tab: BrowserTab) -> List<Text> {
  tab.texts(css(".settings tbody tr > *")).chunks(5).map(row => row.join(" | "))
}

test "an admin sets tolerances, past and future, and everyone sees who set each and when" {
  play(() => {
    us = set_up()
    tab = us.admin.open_tab("/pipeline")
    expect todays_tolerances(tab) == List.filled(5, Text("0% today"))
    for (percent, from) in [("0.05", "2027-02-01"), ("10", "2027-03-02")] {
      tab.click("Set the tolerance for Arrival → Auction")
      tab.type("Percent", percent)
      tab.type("From", from)
      tab.click("Save")
    }

    tab.click("Set the tolerance for Inside Billing")
    tab.type("Percent", "0.001")
    tab.click("Save")

    kill()
    start([])
    reader = each(copy us.bo, copy us.lena).open_tab("/pipeline")
    expect todays_tolerances(reader)
      == ["0% today", "0.05% today", "0% today", "0% today", "0.001% today"]
    expect setting_rows(reader) == [
      "Inside Billing | 0.001% | Mar 1, 2027 | Admin | Mar 1, 2027, 9:00 AM",
      "Arrival → Auction | 10% | Mar 2, 2027 | Admin | Mar 1, 2027, 9:00 AM",
      "Arrival → Auction | 0.05% | Feb 1, 2027 | Admin | Mar 1, 2027, 9:00 AM",
    ]
    expect reader.count(css(".tolerances button")) == 0
    expect us.bo.send(Server.history.of_day(february(1))).is_empty()
  })
}

test "a tolerance that's out of range or too fine is refused, and stays in its field" {
  play(() => {
    us = set_up()
    tab = us.admin.open_tab("/pipeline")
    tab.click("Set the tolerance for Arrival → Auction")
    typed = each("10.001", "-1", "0.0005", "0,005", "some", "")
    tab.type("Percent", typed)
    tab.click("Save")
    expect tab.count(css(".field-error")) == 1 and tab.value("Percent") == typed
    expect us.admin.send(Server.tolerances.list()).settings.is_empty()
  })
}

test "only an admin sets a tolerance, and only for a step that's in the pipeline or has a setting" {
  play(() => {
    us = set_up()
    for other in [us.lena, us.bo] {
      expect other.send(Server.tolerances.set("1-2", 0.05, sunday)) fails e and e.kind is :forbidden
    }

    us.admin.send(Server.tolerances.set("1-2", 0.05, sunday))
    us.admin.send(Server.pipeline.set_retired(auction, true))
    for gone in ["2-1", "2-2", "3-1", "9-9", ""] {
      expect us.admin.send(Server.tolerances.set(gone, 1, sunday)) fails e and e.kind is :invalid
    }

    expect us.bo.send(Server.tolerances.list()).settings.map(it => it.step_title)
      == ["Arrival → Auction"]
  })
}

test "a wrong tolerance can be corrected after its step has left the pipeline" {
  play(() => {
    us = set_up_with_filtering()
    for day in [saturday, sunday] {
      enter(us.ann, arrival, 1_000_000, 1_000_000, day: day)
      enter(us.bo, filtering, 960_000, 960_000, day: day)
      enter(us.cy, billing, 960_000, 960_000, day: day)
    }

    us.admin.send(Server.tolerances.set("1-2", 5, february(1)))
    close_days(us.lena, [saturday])
    us.admin.send(Server.pipeline.set_retired(filtering, true))
    expect drawer(us.lena, "1-2") == ["5%", "50,000", "within at 4.000%"]

    tab = us.admin.open_tab("/pipeline")
    tab.click("Set the tolerance for Arrival → Filtering")
    tab.type("Percent", "0.05")
    tab.type("From", "2027-02-01")
    tab.click("Save")
    expect tab.texts(css(".tolerances li > div")) == [
      "Inside Arrival",
      "Arrival → Billing",
      "Inside Billing",
      "Arrival → Filtering no longer in the pipeline",
    ]
    expect todays_tolerances(tab)[3] == "0.05% today"

    corrected: List<Text> = ["0.05%", "500", "over at 4.000%"]
    expect drawer(us.lena, "1-2") == corrected
    expect close_days(us.lena, [sunday]) fails e and e.message.contains("1 gap is over its limit")
    expect drawer(us.lena, "1-2", day: saturday)[1] == "50,000"
    reopen_day(us.lena, day: saturday)
    expect drawer(us.lena, "1-2", day: saturday) == corrected

    expect us.admin.send(Server.tolerances.set("2-3", 1, sunday)) fails e
      and e.message == "That step is no longer in the pipeline."
    expect us.lena.send(Server.tolerances.set("1-2", 1, sunday)) fails e and e.kind is :forbidden
  })
}

test "a setting can start on the first day or the last, and is listed like any other" {
  play(() => {
    us = set_up()
    us.admin.send(Server.tolerances.set("1-1", 1, Date.parse("0000-01-01") else never))
    us.admin.send(Server.tolerances.set("1-1", 2, Date.parse("9999-12-31") else never))
    tab = us.bo.open_tab("/pipeline")
    expect todays_tolerances(tab)[0] == "1% today"
    expect setting_rows(tab).size == 2 and setting_rows(tab)[0].contains("2% | Dec 31, 9999")
  })
}
