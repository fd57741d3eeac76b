// What has to hold on every screen, tried on an exchange of a realistic size.
import test_tabs { css }
import server/scenarios
import ./helpers/accounts { signed_in }
import ./helpers/busy_exchange { busy_exchange }
import ./main { play }

test "every screen fits a phone" with scenarios, test_tabs {
  set_time_limit(2m)
  play(() => {
    tab = busy_exchange(2).engineers[3].open_tab("/")
    tab.resize(390, 800)
    for path in [
      "/", "/days/2027-02-27", "/counts", "/explanations", "/explanations?tab=everything",
      "/pipeline",
    ] {
      tab.visit(path)
      expect tab.count(css("h1")) == 1 and not tab.overflows_horizontally(css("html"))
    }
  })
}

test "no screen panics as someone clicks and types at random" with scenarios, test_tabs {
  set_time_limit(3m)
  play(() => {
    us = busy_exchange(2)
    person = each(copy us.lead, copy us.engineers[3], signed_in("admin"))
    person.open_tab(each("/days/2027-02-28/gaps/1-1", "/counts")).run_random_steps(40)
  })
}
