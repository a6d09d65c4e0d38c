// The example in README.md, step by step.
import test_tabs { BrowserTab, css, open_tab }
import server/scenarios { Checkpoint, becomes_true, checkpoint }
import ./helpers { choose, mailed_code, sign_in, submit_form }
import ./main { play }
import ./usual_questions { usual_questions }

with scenarios, test_tabs

const torque = "Have the torque tools been verified this shift?"

fn accept_invitation(tab: BrowserTab, name: Str, since: Checkpoint) {
  tab.visit("/reset#{mailed_code(name, since)}")
  tab.type("Password", "a-long-password")
  choose(tab, ["Set password", "Sign in with it"])
  sign_in(tab, name, password: "a-long-password")
}

test "an empty plant gets to a ranked disagreement and its action" {
  play(() => {
    (window, private_window) = (open_tab("/"), open_tab("/", browser: "private"))
    sign_in(window, "admin")
    choose(window, ["Add the stations", "Add a station"])
    window.type("Station name", "Doors")
    window.type("Line name", "Trim")
    choose(window, ["Save", "Checklist", "Start with the usual questions", "People"])

    since = checkpoint()
    for (name, role) in [("Tom", "team_leader"), ("Sven", "supervisor")] {
      window.click("Invite someone")
      window.type("Their name", name)
      window.type("Their email", "{name.lower_ascii()}@example.com")
      window.type("Their role", role)
      window.click("Send invitation")
    }

    (toms, svens) = (window, private_window)
    accept_invitation(toms, "tom", since)
    accept_invitation(svens, "sven", since)

    toms.click("Audit: Doors")
    for it in usual_questions { toms.click("Pass: {it.text}") }
    submit_form(toms)
    expect toms.texts(css(".headline")) == ["8 of 8 checks passed."]

    expect becomes_true(5s, () => svens.is_visible("Ready to pair"))
    choose(svens, ["Audit: Doors", "Fail: {torque}"])
    svens.type("Note: {torque}", "The calibration label has expired.")
    for it in usual_questions {
      if it.text != torque { svens.click("Pass: {it.text}") }
    }

    submit_form(svens)
    expect svens.has_text(css(".headline"), "This audit disagrees with Tom's on 1 question.")

    svens.click("Disagreements")
    expect svens.texts(css(".ranking a"))[0] == torque
    expect svens.texts(css("li:nth-child(1) .share > *")) == ["100%", "1 of 1"]

    toms.click("Today")
    expect toms.texts(css(".my-actions h2")) == ["Actions to see to 1"]
    toms.click(torque)
    toms.type("What was done", "Wrench recalibrated")
    toms.click("Report as fixed")
    expect toms.texts(css(".facts dd"))[0] == "Waiting"
  })
}
