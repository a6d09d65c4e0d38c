// A tab's history outlasts a sign-out, and where someone went can give away their answers, since a
// report only links to the actions of its fails. So the tab remembers who opened each entry.
import browser
import json { Json }
import router

// A tablet's tab may stay open for months, and a browser keeps only about a hundred entries.
const most_remembered = 1_000

data Visit { entry: Text, user_id: Text }

Visit is Json

// Draws the screen, unless its entry in the history is someone else's, which becomes the user's
// Today screen. That goes for every kind of screen, or a gap after a report would show that a
// fail's link was followed.
pub view OwnScreen(user_id: Text, children: view()) {
  // The router goes on showing this address's screen until Today has loaded.
  var refused: Text? = if is_someone_elses(user_id) { router.url } else { none }

  task check_each_entry {
    restart on router.url

    loop {
      if is_someone_elses(user_id) {
        @refused = router.url
        router.replace("/")
      } else {
        if @refused == router.url { @refused = none }
        remember(Visit { entry: entry_key() else screen_path(), user_id })
      }

      // Going back can lead to another entry at the same address.
      await Window.wait_for(["popstate"])
    }
  }

  if @refused != router.shown_url() { children() }
}

// Where entries have no keys, a screen belongs to whoever last followed a link to it.
fn is_someone_elses(user_id: Str) -> Bool {
  if router.url == "/" { return false }
  if entry_key() is none and router.arrival is :pushed | :replaced { return false }
  entry = entry_key() else screen_path()
  visits().any(it => it.entry == entry and it.user_id != user_id)
}

// It's none in an older browser.
fn entry_key() -> Text? {
  if window.supports("navigation") { window.navigation.current_entry?.key } else { none }
}

fn screen_path() -> Text { router.segments().join("/") }

fn visits() -> List<Visit> {
  json.try_decode<List<Visit>>(Storage.get(:tab, "visits") else "[]") else []
}

fn remember(take visit: Visit) {
  var kept = visits().filter(it => it.entry != visit.entry)
  kept.push(visit)
  if kept.size > most_remembered { _ = kept.remove(0) }
  _ = Storage.set(:tab, "visits", json.encode(kept))
}
