// A tab's history outlasts a sign-out, and which screens it has can give away a sealed answer.
import sim { always }
import test_tabs { BrowserTab, css, open_tab }
import server/scenarios { move_clock, wait }
import ./account { sign_in_by_form }
import ./actions { Shop, action_address, go_to, shop }
import ./audits { choose, submit_form }
import ./main { play }

with scenarios, test_tabs

fn sign_in(tab: BrowserTab, name: Str) { sign_in_by_form(tab, name, "a-password") }

// It's Tuesday, and Tom has just failed Torque. If he did so on Monday too, Sven can see its
// action.
fn tablet_on_toms_action(shop: Shop, has_mondays_audit: Bool) -> BrowserTab {
  if has_mondays_audit { _ = shop.audit("tom", "PFF") }
  go_to(2)
  tab = open_tab("/", browser: "tablet")
  sign_in(tab, "tom")
  choose(tab, ["Audit: Doors", "Pass: Gloves?", "Fail: Torque?", "Pass: Tidy?"])
  submit_form(tab)
  tab.click("See its action")
  expect shows_an_action(tab)
  tab
}

fn shows_an_action(tab: BrowserTab) -> Bool {
  tab.is_visible("What it needs next") or tab.is_visible("There's no such action.")
}

fn fails_shown(tab: BrowserTab) -> Text { tab.texts(css(".facts dd"))[3] }

fn expect_today(tab: BrowserTab, name: Str) {
  expect tab.address() == "/" and tab.title() == "Today" and tab.has_text(css(".me"), name)
}

fn leave_for_20_minutes() {
  move_clock(19m)
  wait(1m)
}

test "Back and Forward don't show the next person an action, which they can still open" {
  has_mondays_audit = each(true, false)
  play(() => {
    tab = tablet_on_toms_action(shop(), has_mondays_audit)
    choose(tab, ["Today", "Sign out"])
    always(
      () => not shows_an_action(tab),
      () => {
        sign_in(tab, "sven")
        for _ in 0..3 { tab.back() }
        for _ in 0..3 { tab.forward() }
      },
    )

    expect_today(tab, "sven")
    if not has_mondays_audit { return }
    choose(tab, ["Actions", "Torque?"])
    expect fails_shown(tab) == "1"
    tab.reload()
    expect fails_shown(tab) == "1"
  })
}

test "signing in on a tablet that was left on an action only brings its opener back to it" {
  (name, is_reloaded) = (each("sven", "tom"), each(false, true))
  play(() => {
    tab = tablet_on_toms_action(shop(), true)
    leave_for_20_minutes()
    if is_reloaded { tab.reload() }
    if name == "sven" {
      always(() => not shows_an_action(tab), () => sign_in(tab, "sven"))
      expect_today(tab, "sven")
    } else {
      sign_in(tab, "tom")
      expect fails_shown(tab) == "2"
      tab.back()
      expect tab.texts(css(".given")) == ["Pass", "Fail", "Pass"]
    }
  })
}

test "a link to an action works for the next person, in a new tab or in the same one" {
  is_new_tab = each(true, false)
  play(() => {
    shop = shop()
    var tab = tablet_on_toms_action(shop, true)
    if is_new_tab {
      leave_for_20_minutes()
      tab = open_tab(action_address(shop.torque), browser: "tablet")
    } else {
      choose(tab, ["Today", "Sign out"])
      tab.visit(action_address(shop.torque))
    }

    sign_in(tab, "sven")
    expect fails_shown(tab) == "1"
  })
}
