// What someone writes in a gap's drawer is theirs until they send it, cancel it or sign out.
import test_tabs { BrowserTab, css }
import server/scenarios { wait }
import ./helpers/accounts { sign_in_by_form }
import ./helpers/actions { accept, propose }
import ./helpers/exchange { enter_usual_counts, set_up }
import ./helpers/screens { sunday_path }
import ./main { play }

with scenarios, test_tabs

const words = "See the dedupe job's log."

// A form is drawn once its `opener` has been pressed.
table Form  | opener: Str?      | selector: Str {
  new       | none              | ".new-explanation"
  revision  | "Revise 100 lost" | ".explanation form"
  rejection | "Reject 600 lost" | ".explanation form"
}

fn Form.open(self, tab: BrowserTab) {
  if @opener is some(button) { tab.click(button) }
}

fn Form.field(self) -> Text { css("{@selector} textarea") }

// Lena has two explanations of her own to revise, and two of Bo's to reject.
fn half_written(form: Form) -> BrowserTab {
  us = set_up()
  enter_usual_counts(us)
  for amount in [100, 200] { _ = propose(us.lena, "1-1", amount) }
  for amount in [600, 700] { _ = propose(us.bo, "1-1", amount) }
  tab = us.lena.open_tab(sunday_path)
  tab.click(css(".gap[href$='1-1']"))
  form.open(tab)
  tab.type(form.field(), words)
  wait(2s)
  tab
}

type WayOut = close | escape | back | reload

test "however someone leaves the drawer, what they wrote is back in its own form and no other" {
  set_time_limit(2m)
  play(() => {
    form = each(Form.all)
    tab = half_written(form)
    match each(WayOut.all) {
      :close => tab.click("Close")
      :escape => tab.press("escape")
      :back => tab.back()
      :reload => {
        tab.reload()
        tab.click("Close")
      }
    }

    tab.click(css(".gap[href$='2-2']"))
    expect tab.value(Form.new.field()) == ""
    tab.click("Close")
    tab.click(css(".gap[href$='1-1']"))
    for other in ["Revise 200 lost", "Reject 700 lost"] {
      tab.click(other)
      expect tab.value(Form.revision.field()) != words
      tab.click("Cancel")
    }

    form.open(tab)
    expect tab.value(form.field()) == words
  })
}

test "Cancel throws away what was written" {
  play(() => {
    form = each(Form.revision, Form.rejection)
    tab = half_written(form)
    tab.click("Cancel")
    form.open(tab)
    expect tab.value(form.field()) != words and not tab.screen().contains(words)
  })
}

test "signing out takes what was written off the device" {
  play(() => {
    tab = half_written(:new)
    tab.click("Close")
    tab.click("Sign out")
    sign_in_by_form(tab, "lena", "a-password")
    tab.visit("{sunday_path}/gaps/1-1")
    expect tab.value(Form.new.field()) == "" and not tab.screen().contains(words)
  })
}

test "what was written can still be read if someone else's change takes its form away" {
  play(() => {
    us = set_up()
    enter_usual_counts(us)
    seen = propose(us.bo, "1-1", 600)
    tab = us.lena.open_tab(each("{sunday_path}/gaps/1-1", "/explanations"))
    Form.rejection.open(tab)
    tab.type(Form.rejection.field(), words)
    accept(us.admin, seen)
    wait(3s)
    expect tab.count(Form.rejection.field()) == 0 and tab.screen().contains(words)
  })
}
