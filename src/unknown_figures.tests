// A table's cells are drawn by hand, so one could say "unknown" while its row holds a zero.
import test_tabs { css }
import server/scenarios
import ./helpers/exchange { enter_four_days, set_up }
import ./main { play }

test "whichever figure a table is sorted by, the days on which it isn't known come last"
    with scenarios, test_tabs {
  play(() => {
    us = set_up()
    enter_four_days(us)
    tab = us.bo.open_tab(each("/", "/counts"))
    headings = tab.texts(css("th"))
    sortable = tab.texts(css("th button")).filter(it => it != "Day")
    expect not sortable.is_empty()

    for heading in sortable {
      column = (headings.find(heading) else never) + 1
      for _direction in 0..2 {
        tab.click(css("th:nth-child({column}) button"))
        cells = tab.texts(css("tbody tr > :nth-child({column})"))
        is_unknown = cells.map(it => it is "unknown" | "missing" | "—")
        expect is_unknown.has(true) and is_unknown == is_unknown.sorted()
      }
    }
  })
}
