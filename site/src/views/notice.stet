// Says where the plan starts once a year is closed, for only as long as that's true.
import widgets/toasts
import ../workspace

var announced_year: Int? = none

pub fn announce_start() { @announced_year = workspace.museum.first_year }

task show_while_true {
  restart on @announced_year, workspace.museum.first_year

  year = @announced_year else return
  if year == workspace.museum.first_year {
    // Only a toast with a button goes when its task is stopped. style.css hides the empty button.
    _ = await toasts.show_with_button(
      "The plan now starts in {year}. Correct the survey wherever the forecast was wrong.",
      "",
      duration: 5s,
    )
  }

  @announced_year = none
}
