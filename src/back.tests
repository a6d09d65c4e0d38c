// A tab's history outlasts a sign-out, and which screens it has can give away a sealed answer.
import sim { always }
import test_tabs { BrowserTab, css, open_tab }
import server/scenarios { move_clock, wait }
import ./helpers { Handover, choose, go_to, hand_over, sign_in, signed_in, skip, submit_form }
import ./main { play }
import ./plant { Plant, action_address, address_of, assigned_plant }

with scenarios, test_tabs

// It's Tuesday, and Tom has just failed Torque. If he did so on Monday too, Sven can see its
// action.
fn tablet_on_toms_action(plant: Plant, has_mondays_audit: Bool) -> BrowserTab {
  if has_mondays_audit { _ = plant.audit(signed_in("tom"), plant.doors, "PFF") }
  go_to(2)
  tab = open_tab("/", browser: "tablet")
  sign_in(tab, "tom")
  choose(tab, ["Audit: Doors", "Pass: Gloves?", "Fail: Torque?", "Pass: Tidy?"])
  submit_form(tab)
  tab.click("See its action")
  expect shows_an_action(tab)
  tab
}

fn shows_an_action(tab: BrowserTab) -> Bool {
  tab.is_visible("What it needs next") or tab.is_visible("There's no such action.")
}

fn fails_shown(tab: BrowserTab) -> Text { tab.texts(css(".facts dd"))[3] }

fn expect_today(tab: BrowserTab, name: Str) {
  expect tab.address() == "/" and tab.title() == "Today" and tab.has_text(css(".me"), name)
}

test "Back and Forward don't show the next person an action, which they can still open" {
  has_mondays_audit = each(true, false)
  play(() => {
    tab = tablet_on_toms_action(assigned_plant(), has_mondays_audit)
    choose(tab, ["Today", "Sign out"])
    always(
      () => not shows_an_action(tab),
      () => {
        sign_in(tab, "sven")
        for _ in 0..3 { tab.back() }
        for _ in 0..3 { tab.forward() }
      },
    )

    expect_today(tab, "sven")
    if not has_mondays_audit { return }
    choose(tab, ["Actions", "Torque?"])
    expect fails_shown(tab) == "1"
    tab.reload()
    expect fails_shown(tab) == "1"
  })
}

test "signing in on a tablet that was left on an action only brings its opener back to it" {
  (name, is_reloaded) = (each("sven", "tom"), each(false, true))
  play(() => {
    tab = tablet_on_toms_action(assigned_plant(), true)
    skip(20m)
    if is_reloaded { tab.reload() }
    if name == "sven" {
      always(() => not shows_an_action(tab), () => sign_in(tab, "sven"))
      expect_today(tab, "sven")
    } else {
      sign_in(tab, "tom")
      expect fails_shown(tab) == "2"
      tab.back()
      expect tab.texts(css(".given")) == ["Pass", "Fail", "Pass"]
    }
  })
}

test "a link that's pressed once the session has ended is still its presser's" {
  (has_mondays_audit, is_offline) = (each(true, false), each(false, true))
  play(() => {
    tab = tablet_on_toms_action(assigned_plant(), has_mondays_audit)
    tab.back()
    if is_offline { tab.set_network(:offline) }
    move_clock(20m)
    tab.click("See its action")
    tab.set_network(:ok)
    wait(1m)
    always(() => not shows_an_action(tab), () => sign_in(tab, "sven"))
    expect_today(tab, "sven")
  })
}

test "opening an action himself doesn't let Sven go back to Tom's visit to it" {
  play(() => {
    tab = tablet_on_toms_action(assigned_plant(), true)
    choose(tab, ["Today", "Sign out"])
    sign_in(tab, "sven")
    choose(tab, ["Actions", "Torque?"])
    tab.back()
    always(() => not shows_an_action(tab), () => for _ in 0..2 { tab.back() })
    expect_today(tab, "sven")
    for _ in 0..3 { tab.forward() }
    expect fails_shown(tab) == "1"
  })
}

test "a link to an action works for the next person, in a new tab or in the same one" {
  is_new_tab = each(true, false)
  play(() => {
    plant = assigned_plant()
    var tab = tablet_on_toms_action(plant, true)
    if is_new_tab {
      skip(20m)
      tab = open_tab(action_address(plant.torque_action), browser: "tablet")
    } else {
      choose(tab, ["Today", "Sign out"])
      tab.visit(action_address(plant.torque_action))
    }

    sign_in(tab, "sven")
    expect fails_shown(tab) == "1"
  })
}

// ## Any screens, and any handover

type Person = tom | sven

// Only Tom can see the new action, so Sven is told that there's no such action.
type Place = old_action | new_action | report | log | form

type Step =
  | press_on_an_action
  | follow_link(Place)
  | back
  | forward
  | reload
  | hand_over(Handover, Person)

data Visit { address: Text, opener: Person }

// What the tab's history should be.
type Trail { visits: List<Visit>, position: Int = 0, person: Person = :tom }

fn Trail.open(edit self, address: Str) {
  @visits.truncate(@position + 1)
  @visits.push(Visit { address, opener: @person })
  @position += 1
}

fn Trail.take_step(edit self, tab: BrowserTab, step: Step, addresses: [Text]) {
  here = copy @visits[@position].address
  match step {
    :press_on_an_action => {
      if here != "/actions" {
        tab.click("Actions")
        @open("/actions")
      }

      tab.click("Torque?")
      @open(addresses[Int(Place.old_action)])
    }
    :follow_link(place) => if addresses[Int(place)] != here {
      tab.visit(addresses[Int(place)])
      @open(addresses[Int(place)])
    }
    :back => if @position > 0 {
      tab.back()
      @position -= 1
    }
    :forward => if @position + 1 < @visits.size {
      tab.forward()
      @position += 1
    }
    :reload => tab.reload()
    :hand_over(how, person) => {
      @person = person
      hand_over(tab, person.name, how: how, may_ask: false)
      if how is :sign_out { @visits[@position].address = "/" }
    }
  }
}

test "the history returns people to their own screens, and to Today in place of anyone else's" (
  steps: [Step; 8],
  handover: Handover,
) {
  set_time_limit(3m)
  play(() => {
    plant = assigned_plant()
    _ = plant.audit(signed_in("tom"), plant.doors, "PFP")
    go_to(2)
    report = plant.audit(signed_in("tom"), plant.doors, "PFF")
    addresses: List<Text> = [
      action_address(plant.torque_action),
      action_address(plant.tidy_action),
      address_of(report),
      "/audits?search=Doors",
      "/audit/{plant.doors}",
    ]

    tab = open_tab("/", browser: "tablet")
    sign_in(tab, "tom")
    var trail = Trail { visits: [Visit { address: "/", opener: :tom }] }

    // Whatever else happens, Sven takes over once, and goes back at the end.
    for step in steps[..4] + [Step.hand_over(handover, :sven)] + steps[4..] + [Step.back; 4] {
      trail.take_step(tab, step, addresses)
      edit visit = trail.visits[trail.position]
      if visit.opener != trail.person { visit = Visit { address: "/", opener: trail.person } }
      expect tab.address() == visit.address
      if visit.address == "/" { expect_today(tab, trail.person.name) }
      expect shows_an_action(tab) == visit.address.starts_with("/actions/")
    }
  })
}
