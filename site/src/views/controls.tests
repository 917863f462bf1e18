// What every form that edits part of the plan has to do.
import json
import test_tabs { BrowserTab, css }
import ../rules/fixtures { offer, product }
import ../rules/plan { Plan }
import ./helpers { open_plan }

with test_tabs

type Edited = an_offer | a_product

const start = Plan {
  products: [product("Jabón"), product("Talco")],
  offers: [offer("A", :percent_off(5)), offer("B", :percent_off(5))],
}

fn tab_editing(edited: Edited) -> BrowserTab {
  tab = open_plan(start)
  match edited {
    :an_offer => tab.click("A, 5% off, 1–10 Mar")
    :a_product => for step in ["Products", "Jabón"] { tab.click(step) }
  }

  tab
}

fn changed(number: Int) -> Plan {
  var plan = start
  match number {
    0 => plan.put_offer(offer("A", :percent_off(6)))
    1 => plan.put_offer(offer("B", :percent_off(6)))
    2 => plan.remove_offer("A")
    3 => plan.put_product(product("Jabón", changes: [(5, 9000)]))
    4 => plan.put_product(product("Talco", changes: [(5, 9000)]))
    5 => plan.remove_product("Jabón")
    else => plan.standing_days = 30
  }

  plan
}

test "a form warns just if another tab has changed or deleted what it has open" {
  edited = each(Edited.an_offer, Edited.a_product)
  tab = tab_editing(edited)
  for theirs in List.filled_by(7, changed) {
    is_outdated = match edited {
      :an_offer => theirs.offer("A") != start.offer("A")
      :a_product => theirs.product("Jabón") != start.product("Jabón")
    }

    tab.store(:local, "plan", json.encode(theirs))
    expect tab.has_text(css("dialog.editor"), "Another tab has changed this") == is_outdated
  }
}

test "the browser asks before a reload just if a form has something unsaved" {
  set_time_limit(120s)
  tab = tab_editing(each(Edited.an_offer, Edited.a_product))
  ending = each("untouched", "typed", "saved")
  if ending != "untouched" { tab.type("Name", "Otro") }
  if ending == "saved" { tab.press("enter") }
  tab.reload()
  expect tab.browser_messages().has("Leave site?") == (ending == "typed")
}
