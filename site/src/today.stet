// Today's date, for a view that may stay on the screen past midnight.
import ./days { local_date }

pub helper calendar() {
  pub var today = local_date()

  task turn_over {
    loop {
      await sleep(1m)
      @today = local_date()
    }
  }
}
