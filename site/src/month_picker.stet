// Steps from one month to the next, up to the present one.
import icons { Icon }
import locale
import time { Date }

pub view MonthPicker(shown: Date, today: Date, on.pick: Date?) {
  <div class="row month-picker">
    <button class="icon" aria-label="Previous month" on.click={on.pick(shown.plus_months(-1))}>
      <Icon name={icons.chevron_left}/>
    </button>
    <strong>{locale.date(shown, :month_and_year)}</strong>
    <button
      class="icon"
      aria-label="Next month"
      disabled={shown.with_day(1) >= today.with_day(1)}
      on.click={on.pick(shown.plus_months(1))}
    >
      <Icon name={icons.chevron_right}/>
    </button>
  </div>
}
