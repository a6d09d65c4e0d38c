// Times an audit from its first answer, by the server's clock.
import ../../share/freshness

// `begun_at` is kept in the draft, so that it comes back whenever the answers do. `on.begin` gives
// the time to keep there, and `on.blank` says that it no longer has an answer to time.
pub helper two_hours(
  begun_at: Moment?,
  is_blank: Bool,
  server_time: Moment,
  on.begin: Moment,
  on.blank,
) {
  var clock_lag = 0s  // how far this device's clock is behind the server's
  pub live are_over = begun_at is some(begun) and freshness.is_too_old(begun, server_time)

  task follow_the_clock {
    restart on server_time

    @clock_lag = server_time - Clock.now()
  }

  task notice_the_first_answer {
    run while not is_blank and begun_at is none

    on.begin(Clock.now() + @clock_lag)
  }

  // It isn't enough to watch `is_blank`. If a stored draft only answers wordings that have left the
  // checklist, it brings its time back to a form that stays blank.
  task notice_a_blank_form {
    run while is_blank and begun_at is not none

    on.blank()
  }
}
