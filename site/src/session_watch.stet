// Keeps the session going while someone uses the page, and finds out when it has ended. The server
// ends it, and counts neither a refresh nor followed changes as use.
import ../../share/sessions
import ../../src/account

const pause = 30s

pub view SessionWatch() {
  var last_used_at = Clock.now()

  task hear_presses {
    loop {
      await Window.wait_for(["pointerdown", "keydown"])
      report_use(is_press: true)
    }
  }

  // Dictating a note and going back take no press on the page.
  task hear_other_use {
    loop {
      await Window.wait_for(["input", "popstate"])
      report_use(is_press: false)
    }
  }

  // A query only counts as use after a press. A mutation always does, but it runs all of the
  // screen's queries again, and some are costly.
  action report_use(is_press: Bool) {
    skip if running

    {
      if is_press { _ = await Server.account.me() } else { await Server.account.report_use() }
    } catch _ {
      return
    }  // The next use tries again.

    @last_used_at = Clock.now()
    await sleep(pause)
  }

  // A page only learns of the end from a request, so this makes them once that's due. It goes by
  // the clock, since a timer stops while its device sleeps.
  task notice_the_end {
    loop {
      await sleep(pause)
      if not (0s <= Clock.now() - @last_used_at < sessions.max_idle) { Server.refresh() }
    }
  }
}
