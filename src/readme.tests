// Follows README.md's example, step by step. If this has to change, change that too.
import test_tabs { css, open_tab, role }
import server/scenarios { checkpoint }
import ./helpers/accounts { mailed_code, sign_in_by_form }
import ./helpers/screens { gap_sizes, stats, verdicts }
import ./helpers/values { sunday }
import ./main { play }

test "the example goes from a new server to a closed day" with scenarios, test_tabs {
  play(() => {
    (tab, since) = (open_tab("/"), checkpoint())
    sign_in_by_form(tab, "admin", "a-password")

    tab.click("People")
    tab.type("Their name", "Lena")
    tab.type("Their email", "lena@example.com")
    tab.type("Their role", "lead")
    tab.click("Invite")

    tab.click("Pipeline")
    for (stage, team) in [("Arrival", "Edge"), ("Billing", "Finance")] {
      tab.click("Add a stage")
      tab.type("Stage", stage)
      tab.type("Team", team)
      tab.type("Members", "Admin")
      tab.click(role(:option, "Admin, admin@example.com"))
      tab.click("Add")
    }

    tab.click("Set the tolerance for Arrival → Billing")
    tab.type("Percent", "0.05")
    tab.type("From", "{sunday}")
    tab.click("Save")

    tab.click("Days")
    for (stage, received, sent) in [
      ("Arrival", "1,000,000", "900,000"), ("Billing", "899,550", "899,550"),
    ] {
      tab.click("Enter counts for {stage}")
      tab.type("Received", received)
      tab.type("Sent", sent)
      tab.click("Save")
    }

    expect stats(tab)[3] == "100,450"
    expect tab.is_visible("This day can't be closed yet. 1 gap is over its limit.")
    expect gap_sizes(tab) == ["100,000 lost", "450 lost", "counts agree"]
    expect verdicts(tab) == ["over at 10.000%", "within at 0.050%", "clear"]

    tab.click(css(".gap .size", text: "100,000 lost"))
    tab.type("Events lost", "100,000")
    tab.type("Reason", "duplicates")
    tab.type("Evidence", "See the dedupe job's log.")
    tab.click("Send for review")

    tab.visit("/reset#{mailed_code("Lena", since)}")
    tab.type("Password", "another-long-password")
    tab.click("Set password")
    tab.click("Sign in with it")
    sign_in_by_form(tab, "lena", "another-long-password")

    tab.click(css("nav a[href='/explanations']"))
    tab.click("Accept 100,000 lost")

    tab.click("Days")
    expect stats(tab)[3] == "450" and tab.is_visible("This day is reconciled, and ready to close.")
    tab.click("Close the day")

    tab.click("Overview")
    expect stats(tab)[..3] == ["450", "99.5%", "1 of 1"]
    expect tab.is_visible("1 of 1 day closed, and 0 ready to close.")
  })
}
