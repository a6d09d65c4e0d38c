// What the scenes share, apart from the small plant, which is in plant.tests. They begin on Monday
// 2027-03-01, just after 10:00 in Germany.
import test_tabs { BrowserTab, css, open_tab }
import time { Date }
import server/scenarios {
  Checkpoint, TestClient, anonymous, as_user, becomes_true, checkpoint, last_as_reply, move_clock,
  wait,
}
import ../share/roles { Role }
import ./account
import ./people
import ./reset

// ## Accounts

// The settings in main.tests add an admin, who is `signed_in("admin")`.
pub fn signed_in(name: Str) -> TestClient {
  signing_in = Server.account.sign_in("{name}@example.com", "a-password")
  as_user(name).with_login(anonymous().post_call(signing_in))
}

// Returns the code in the newest mail to them, which starts with a link that ends in it.
pub fn mailed_code(name: Str, since: Checkpoint) -> Text {
  to_them: Text = "MAIL {name.lower_ascii()}@example.com"
  expect becomes_true(20s, () => not since.outgoing_calls(to_them).is_empty())
  line = copy last_as_reply(since.outgoing_calls(to_them)).body.lines()[0]
  Text(line.cut('#').1 else panic("the mail has no link"))
}

// Returns someone whom the admin has invited, and their account's id.
pub fn invited(name: Str, role: Role = :team_leader) -> (TestClient, Text) {
  (admin, since) = (signed_in("admin"), checkpoint())
  admin.send(Server.people.invite(name, "{name}@example.com", role))
  anonymous().send(Server.reset.set_password(mailed_code(name, since), "a-password"))
  (signed_in(name), id_of(name))
}

pub fn id_of(name: Str) -> Text {
  everyone = signed_in("admin").send(Server.people.list())
  copy (everyone.first_where(it => it.email == "{name}@example.com") else panic("not listed")).id
}

// ## Time

pub fn now() -> Moment { Moment.epoch() + Duration.from_ms(checkpoint().at) }

pub fn march(day: Int) -> Date {
  Date.parse("2027-03-{day.zero_pad(2)}") else panic("no such day")
}

// Lets time pass until a moment that's written as in "2027-03-01T23:58:00+01:00".
pub fn wait_until(text: Str) {
  moment = time.parse(text) else panic("that isn't a time")
  wait(Duration.from_ms(moment.ms() - checkpoint().at))
}

// Waits until 10:00 on that day of March.
pub fn go_to(day: Int) { wait_until("{march(day)}T10:00:00+01:00") }

// Lets time pass while a tab is open. It's much quicker than a `wait`, in which an open screen asks
// for news every two seconds. The last 40 seconds do pass, since a page looks at its session
// every 30.
pub fn skip(time: Duration) {
  move_clock(time - 40s)
  wait(40s)
}

// ## Tabs

// The text of each cell in a table's body, by row.
pub fn rows(tab: BrowserTab, table: Str = "table") -> List<List<Text>> {
  List.filled_by(tab.count(css("{table} tbody tr")), i => {
    tab.texts(css("{table} tbody tr:nth-child({i + 1}) > *"))
  })
}

pub fn choose(tab: BrowserTab, buttons: [Str]) {
  for button in buttons { tab.click(button) }
}

pub fn sign_in(tab: BrowserTab, name: Str, password: Str = "a-password") {
  tab.type("Email", "{name}@example.com")
  tab.type("Password", password)
  tab.click("Sign in")
}

pub fn sign_in_if_asked(tab: BrowserTab, name: Str) {
  if tab.is_visible("Sign in") { sign_in(tab, name) }
}

// The device sleeps for that long, and its user then signs in again if they have to.
pub fn come_back(tab: BrowserTab, name: Str, after: Duration) {
  tab.hide()
  move_clock(after - 3s)
  tab.show()
  wait(3s)
  sign_in_if_asked(tab, name)
}

// The page asks first if there's an unfinished audit. `may_ask` is false where there can't be one.
pub fn sign_out(tab: BrowserTab, may_ask: Bool = true) {
  tab.click("Sign out")
  if may_ask and tab.is_visible("Erase and sign out") { tab.click("Erase and sign out") }
}

pub type Handover = sign_out | session_ends | session_ends_and_reload | in_another_tab

// Has someone else sign in on the browser "tablet".
pub fn hand_over(tab: BrowserTab, name: Str, how: Handover = :sign_out, may_ask: Bool = true) {
  if how is :sign_out { sign_out(tab, may_ask: may_ask) } else { skip(20m) }
  if how is :session_ends_and_reload { tab.reload() }
  if how is :in_another_tab {
    other = open_tab("/", browser: "tablet")
    sign_in(other, name)
    other.close()
    tab.reload()
  } else {
    sign_in(tab, name)
  }
}

// ## The audit form

pub fn pass_all(tab: BrowserTab) {
  choose(tab, ["Pass: Gloves?", "Pass: Torque?", "Pass: Tidy?"])
}

pub fn submit_form(tab: BrowserTab) {
  tab.click("Submit audit")
  tab.click("Submit")
}

pub const too_old = "These answers are over two hours old. Please check the station again."

pub fn expect_too_old(tab: BrowserTab) {
  expect tab.is_visible(too_old) and not tab.is_visible("Submit audit")
  expect tab.texts(css(".check")).is_empty()
}

pub type Interruption = stays_open | reload | link | back | closed_tab | background_and_reload

// Leaves the form at Doors for a few seconds, and returns the tab that has it again.
pub fn interrupt(tab: BrowserTab, how: Interruption, name: Str, meanwhile: fn()) -> BrowserTab {
  address = tab.address()
  match how {
    :stays_open | :reload => {}
    :link | :back => tab.click("Today")
    :closed_tab => tab.close()
    :background_and_reload => tab.hide()
  }

  meanwhile()
  wait(3s)
  match how {
    :stays_open => {}
    :reload => tab.reload()
    :link => tab.click("Audit: Doors")
    :back => tab.back()
    :closed_tab => return open_tab(address, browser: name)
    :background_and_reload => {
      tab.reload()
      tab.show()
    }
  }

  tab
}
