// A session lasts while its device is used, and the screen hides itself once that's put down.
import test_tabs { BrowserTab, css }
import server/scenarios { kill, start, wait }
import ./audits
import ./checklist
import ./helpers { choose, sign_in, signed_in, skip, submit_form }
import ./main { play }
import ./plant { Plant, action_address, address_of, small_plant }

with scenarios, test_tabs

const note = "Loose bolt"

test "a report that's left on a tablet hides itself, while others go on auditing" {
  set_time_limit(2m)
  play(() => {
    plant = small_plant()
    tab = plant.tom.open_tab("/audit/{plant.doors}")
    choose(tab, ["Pass: Gloves?", "Fail: Torque?", "Pass: Tidy?"])
    tab.type("Note: Torque?", note)
    submit_form(tab)
    report = tab.address()
    for minutes in [5, 10, 15, 20] {
      wait(5m)
      _ = plant.audit(plant.tina, plant.doors, "PPP")
      if minutes == 10 {
        expect tab.texts(css(".given")) == ["Pass", "Fail {note}", "Pass"]
      }
    }

    for is_reloaded in [false, true] {
      if is_reloaded { tab.reload() }
      expect tab.is_visible("Sign in")
      expect tab.texts(css(".given")).is_empty() and not tab.screen().contains(note)
    }

    sign_in(tab, "sven")
    expect tab.is_visible("Hello, sven")
    tab.visit(report)
    expect tab.is_visible("These answers are sealed") and tab.count(css(".given")) == 0
  })
}

test "a slow audit isn't interrupted" {
  set_time_limit(3m)
  play(() => {
    plant = small_plant()
    tab = plant.tom.open_tab("/audit/{plant.doors}")
    for answer in ["Pass: Gloves?", "Fail: Torque?", "Pass: Tidy?"] {
      wait(10m)
      tab.click(answer)
    }

    wait(10m)
    tab.type("Note: Torque?", note)
    wait(10m)
    submit_form(tab)
    expect tab.texts(css(".heads .auditor > :last-child")) == ["tom 10:50"]
  })
}

test "an auditor who is called away gets their answers back, and nobody else does" {
  set_time_limit(2m)
  name = each("tom", "sven")
  play(() => {
    plant = small_plant()
    tab = plant.tom.open_tab("/audit/{plant.doors}")
    choose(tab, ["Pass: Gloves?", "Fail: Torque?"])
    wait(30m)
    sign_in(tab, name)
    if name == "sven" {
      tab.click("Audit: Doors")
      expect tab.is_visible("0 of 3 answered") and not tab.is_checked("Fail: Torque?")
    } else {
      expect tab.is_visible("2 of 3 answered")
      tab.click("Pass: Tidy?")
      submit_form(tab)
      expect tab.texts(css(".given")) == ["Pass", "Fail", "Pass"]
    }
  })
}

// ## Any screen, and any use

type LeftAt =
  | today
  | report
  | log
  | calendar
  | ranking
  | question
  | rewording
  | action
  | form
  | last_warning
  | quoted_note
  | listed_draft

// Mia has seen a disagreement at Doors, or is auditing Wheels.
fn open_at(left_at: LeftAt, plant: Plant) -> BrowserTab {
  _ = plant.audit(plant.tom, plant.doors, "PFP", notes: ["", note])
  id = plant.audit(plant.mia, plant.doors, "PPP")
  address: Text = match left_at {
    :today => "/"
    :report => address_of(id)
    :log => "/audits"
    :calendar => "/calendar"
    :action => action_address(plant.torque_action)
    :ranking => "/disagreements"
    :question | :rewording => "/disagreements/{plant.questions[1]}"
    :form | :last_warning | :quoted_note | :listed_draft => "/audit/{plant.wheels}"
  }

  var tab = plant.mia.open_tab(address)
  if tab.is_visible("Submit audit") {
    choose(tab, ["Pass: Gloves?", "Fail: Torque?", "Pass: Tidy?"])
    tab.type("Note: Torque?", note)
  }

  match left_at {
    :rewording => tab.click("Clarify the standard")
    :last_warning => tab.click("Submit audit")
    :quoted_note => {
      plant.admin.send(Server.checklist.set_retired(plant.questions[1], true))
      wait(5s)
    }
    :listed_draft => tab = plant.mia.open_tab(address)
    else => {}
  }

  if left_at is :report | :question | :action | :form | :quoted_note | :listed_draft {
    expect tab.screen().contains(note)
  }

  tab
}

type Meanwhile = nothing | second_tab | hidden | offline | restart

test "wherever a device is left, it soon shows nothing but a sign-in" {
  set_time_limit(2m)
  (left_at, meanwhile) = (each(LeftAt.all), each(Meanwhile.all))
  play(() => {
    tab = open_at(left_at, small_plant())
    if meanwhile is :second_tab { _ = test_tabs.open_tab("/", browser: "mia") }
    skip(12m)
    match meanwhile {
      :hidden => tab.hide()
      :offline => tab.set_network(:offline)
      :restart => {
        kill()
        start([])
      }
      :nothing | :second_tab => {}
    }

    wait(5s)
    tab.show()
    tab.set_network(:ok)
    skip(55s)
    expect not tab.is_visible("Sign in")
    skip(4m)
    shown = tab.texts(css("body"))[0].replace("Please sign in. Dismiss", "")
    expect shown.trim() == sign_in_dialog and tab.title() == "Sign in again"
  })
}

const sign_in_dialog = "Welcome Email Password Sign in Forgot your password? New here? Ask your plant's admin for an invitation. Your session has ended. Continue as a visitor"

type Use = open_a_screen | go_back | reload | answer | type_a_note | paste_a_note

test "each use gives any role another 15 minutes, on that device alone" {
  set_time_limit(2m)
  (name, use) = (each("tom", "sven", "mia", "admin"), each(Use.all))
  if name == "admin" and use is :answer | :type_a_note | :paste_a_note { return }
  play(() => {
    plant = small_plant()
    (tab, phone) = (signed_in(name).open_tab("/"), signed_in(name))
    choose(
      tab,
      if name == "admin" { ["Calendar", "Today"] } else { ["Audit: Doors", "Fail: Tidy?"] },
    )
    skip(12m)
    match use {
      :open_a_screen => tab.click("Log")
      :go_back => tab.back()
      :reload => tab.reload()
      :answer => tab.click("Pass: Gloves?")
      :type_a_note => tab.type("Note: Tidy?", note)
      :paste_a_note => tab.paste("Note: Tidy?", note)
    }

    skip(13m)
    expect not tab.is_visible("Sign in")
    expect phone.send(Server.audits.briefing(plant.doors)) fails e and e.kind is :signed_out
    skip(4m)
    expect tab.is_visible("Sign in")
  })
}

test "a tab that's left open neither ends the session of one that's in use, nor keeps it going" {
  set_time_limit(2m)
  play(() => {
    plant = small_plant()
    (left, used) = (plant.tom.open_tab("/audits"), plant.tom.open_tab("/"))
    skip(10m)
    used.click("Calendar")
    wait(13m)
    for tab in [left, used] { expect not tab.is_visible("Sign in") }
    wait(4m)
    for tab in [left, used] { expect tab.is_visible("Sign in") }
  })
}

test "a device that was asleep or offline hides its screen as soon as it's back" {
  play(() => {
    tab = open_at(:report, small_plant())
    if each(true, false) { tab.hide() } else { tab.set_network(:offline) }
    skip(4h)
    tab.show()
    tab.set_network(:ok)
    wait(1s)
    expect tab.is_visible("Sign in") and tab.texts(css(".given")).is_empty()
  })
}

test "answering with no connection shows no error, and the next answer counts as use" {
  play(() => {
    plant = small_plant()
    tab = plant.tom.open_tab("/audit/{plant.doors}")
    skip(10m)
    tab.set_network(:offline)
    tab.click("Pass: Gloves?")
    wait(1m)
    tab.set_network(:ok)
    expect tab.texts(test_tabs.role(:alert)).is_empty()
    tab.click("Pass: Torque?")
    skip(13m)
    expect tab.is_visible("2 of 3 answered")
  })
}
