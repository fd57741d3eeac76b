import calls { Seen }
import test_tabs { BrowserTab, css }
import server/scenarios { TestClient, becomes_true }
import ./helpers/actions { accept, enter, propose, restage }
import ./helpers/exchange { arrival, auction, billing, engineer_of, enter_usual_counts, set_up }
import ./helpers/screens { gap_sizes, stats, sunday_path }
import ./main { play }
import ./pipeline

with scenarios, test_tabs

test "a day shows each count and each signed gap, and that they add up" {
  play(() => {
    us = set_up()
    enter_usual_counts(us)
    tab = us.lena.open_tab(sunday_path)
    expect tab.texts(css(".count span")) == ["10,000", "9,000", "9,200", "7,000", "7,000", "6,500"]
    expect gap_sizes(tab) == ["1,000 lost", "200 extra", "2,200 lost", "counts agree", "500 lost"]
    expect stats(tab) == ["10,000", "6,500", "3,500 lost", "3,900"]
    expect tab.is_visible("3,700 lost, 200 extra") and tab.is_visible("Every count is in.")
    expect tab.is_visible("1,000 − 200 + 2,200 + 0 + 500 = 10,000 − 6,500")
    expect tab.count(css(".stage button")) == 0
  })
}

test "missing counts show as missing, and the loss across them still adds up" {
  play(() => {
    us = set_up()
    tab = us.lena.open_tab(sunday_path)
    expect stats(tab) == ["missing", "missing", "unknown", "unknown"]
    expect tab.is_visible("6 counts are missing.")

    enter(us.ann, arrival, 10_000, 9_000)
    enter(us.cy, billing, 7_000, 6_500)
    expect becomes_true(5s, () => tab.is_visible("2 counts are missing."))
    expect gap_sizes(tab) == ["1,000 lost", "unknown", "unknown", "unknown", "500 lost"]
    expect tab.texts(css(".blind-spot"))
      == ["2,000 lost somewhere since Arrival sent. The missing counts would show where."]
    expect stats(tab) == ["10,000", "6,500", "3,500 lost", "at least 3,500"]
    expect tab.is_visible("1,000 + 2,000 + 500 = 10,000 − 6,500")
  })
}

test "an engineer sees what their counts will do, saves them, and clears one" {
  play(() => {
    us = set_up()
    enter(us.ann, arrival, 10_000, 9_000)
    tab = us.bo.open_tab(sunday_path)
    tab.click("Enter counts for Auction")
    tab.type("Received", "9,200")
    tab.type("Sent", "0")
    expect tab.texts(css(".gap-changes strong")) == ["200 extra", "9,200 lost"]
    tab.click("Save")
    expect tab.texts(css(".count span"))[2..4] == ["9,200", "0"]

    tab.click("Enter counts for Auction")
    tab.type("Sent", "")
    tab.click("Save")
    expect tab.texts(css(".count span"))[2..4] == ["9,200", "missing"]
  })
}

test "a count that isn't a whole number of events is refused, and stays in its field" {
  play(() => {
    tab = set_up().ann.open_tab(sunday_path)
    tab.click("Enter counts for Arrival")
    typed = each("-5", "1.5", "lots", "1000000000000000")
    tab.type("Received", typed)
    tab.click("Save")
    expect tab.count(css(".field-error")) == 1 and tab.value("Received") == typed
    expect tab.is_visible("6 counts are missing.")
  })
}

test "a form that's behind doesn't overwrite a newer count unasked" {
  play(() => {
    us = set_up()
    enter_usual_counts(us)
    tab = us.bo.open_tab(sunday_path)
    tab.click("Enter counts for Auction")
    tab.type("Sent", "7100")
    enter(us.bo, auction, 9_200, 6_900)
    tab.click("Save")
    expect tab.has_text(css("dialog"), "while you were editing")
    expect tab.texts(css(".count span"))[3] == "6,900"
  })
}

test "the picker moves between days, and stops at today" {
  play(() => {
    tab = set_up().ann.open_tab(sunday_path)
    tab.click("Next day")
    expect tab.address() == "/days/2027-03-01" and not tab.is_visible("Next day")
    tab.click("Previous day")
    expect tab.address() == sunday_path
    tab.type("Day", "2027-01-15")
    expect becomes_true(2s, () => tab.is_visible("Friday, January 15, 2027"))
    tab.visit("/days/2027-03-02")
    expect tab.is_visible("That day hasn't begun yet. Days run on UTC.")
  })
}

test "an admin gives a day the stage that was added after its first count" {
  play(() => {
    us = set_up()
    enter_usual_counts(us)
    di = engineer_of("Invoicing", "Accounts", "di")
    expect not us.lena.open_tab(sunday_path).is_visible("Use the current pipeline")
    expect restage(us.lena) fails e and e.kind is :forbidden

    tab = us.admin.open_tab(sunday_path)
    tab.click("Use the current pipeline")
    tab.click("Change them")
    expect tab.texts(css(".history .detail"))[0] == "Arrival → Auction → Billing → Invoicing"
    enter(di, 4, 6_500, 6_400)
    expect becomes_true(3s, () => stats(tab)[..3] == ["10,000", "6,400", "3,600 lost"])
  })
}

test "a day's stages aren't changed if that would hide a count or an explanation" {
  play(() => {
    us = set_up()
    enter_usual_counts(us)
    _ = propose(us.bo, "1-2", 200)
    us.admin.send(Server.pipeline.set_retired(auction, true))
    expect restage(us.admin) fails e and e.message.contains("A retired stage has counts")
    enter(us.bo, auction, none, none)
    expect restage(us.admin) fails e and e.message.contains("a gap that has an explanation")
  })
}

test "a day isn't given a pipeline that has no stages" {
  play(() => {
    us = set_up()
    enter(us.ann, arrival, 5, 5)
    enter(us.ann, arrival, none, none)
    for stage in [arrival, auction, billing] {
      us.admin.send(Server.pipeline.set_retired(stage, true))
    }

    expect restage(us.admin) fails e and e.message == "The pipeline has no stages."
  })
}

test "on a phone, a day's meters are as long as each other, whatever their figures say" {
  play(() => {
    us = set_up()
    enter(us.ann, arrival, 999_999_999_999_999, 9_000)
    enter(us.bo, auction, 9_001, 7_000)
    accept(us.lena, propose(us.bo, "2-2", 2_001))
    tab = us.lena.open_tab(sunday_path)
    tab.resize(390, 800)
    widths =
      ["1-1", "1-2", "2-2"].map(id => tab.bounding_box(css(".gap[href$='{id}'] .meter")).width)
    expect widths[0] > 200.0 and widths == List.filled(3, widths[0])
  })
}
