// The prices, the cutoff and "Keep the best" each treat half-typed text in their own way. These
// tests set them side by side, and each field's own file has the rest.
import test_tabs { BrowserTab, role }

import ./helpers { best, bill, enter, heaps, open_still }

with test_tabs

const price = "Cost of a missed nugget"

fn type_and_leave(tab: BrowserTab, field: Str, text: Str) {
  tab.type(field, text)
  tab.press("tab")
}

test "Tab takes a price or a cutoff, but drops a blank price or a number to keep" {
  tab = open_still()
  type_and_leave(tab, price, "")
  expect tab.value(price) == "5" and tab.count(role(:alert)) == 0
  tab.type(price, "20")
  expect bill(tab) == "$120"
  tab.press("tab")
  expect bill(tab) == "$195"

  type_and_leave(tab, "Cutoff", "60,5")
  expect tab.value("Cutoff") == "60.5" and heaps(tab) == "936 18 14 32" and bill(tab) == "$374"

  type_and_leave(tab, best, "20")
  expect tab.value(best) == "46" and tab.value("Cutoff") == "60.5" and heaps(tab) == "936 18 14 32"
}

test "after Enter, only a price's field keeps text that was refused" {
  tab = open_still()
  kept = [price, "Cutoff", best].map(field => {
    enter(tab, field, "ten")
    tab.value(field)
  })

  expect kept == ["ten", "50", "140"]
}
