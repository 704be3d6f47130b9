// Each year's spending, carpenter weeks and open buildings, against its limits.
import ../rules/museum { Trade }
import ../rules/season { Season }
import ../selection
import ../workspace
import ./words { kroner, rounded }

pub view YearChart() {
  live tallest = max(1, workspace.plan.seasons.map(means).max() else 0)

  <section class="card panel">
    <header>
      <h2>"Fifteen years of money and carpenters"</h2>
      <ul class="legend">
        for trade in Trade.all {
          <li><i class="swatch" data-spent-on={trade}></i>{trade.label}</li>
        }
        <li><i class="swatch" data-spent-on="scaffold"></i>"Scaffolding"</li>
        <li><i class="swatch budget"></i>"Budget"</li>
        <li><i class="swatch grant"></i>"Grants used"</li>
      </ul>
    </header>
    <div class="years">
      <div class="year names" aria-hidden="true">
        <span></span><span></span><span>"Work, kr"</span><span>"Weeks"</span><span>"Open"</span>
      </div>
      for index, season in workspace.plan.seasons key index {
        <Year
          season={season}
          tallest={@tallest}
          aria-pressed={index == selection.season}
          on.click={selection.choose_season(index)}
        />
      }
    </div>
  </section>
}

fn means(season: Season) -> Int { season.budget.money + season.granted() }

view Year(season: Season, tallest: Int, ...button) {
  <button class="plain year" aria-label="Show {season.year}" data-tip={summary(season)} ...>
    <span class="bar">
      <span class="means">
        <i class="budget" style.height="{percent(season.budget.money, tallest)}%"></i>
        <i class="grant" style.height="{percent(season.granted(), tallest)}%"></i>
      </span>
      <span class="spent">
        for trade in Trade.all {
          <i data-spent-on={trade} style.height="{percent(season.spent_on(trade), tallest)}%"></i>
        }
        <i data-spent-on="scaffold" style.height="{percent(season.scaffolding(), tallest)}%"></i>
      </span>
    </span>
    <strong>"{season.year}"</strong>
    <span class="work">{rounded(season.own_money() + season.granted())}</span>
    <span class="weeks">"{season.weeks()}/{season.budget.weeks}"</span>
    <span class="open" class.too-few={season.open_count() < season.min_open}>
      "{season.open_count()}"
    </span>
  </button>
}

fn percent(amount: Int, whole: Int) -> F64 { F64(amount * 1000 / whole) / 10.0 }

pub fn summary(season: Season) -> Text {
  money = "{kroner(season.own_money())} of {kroner(season.budget.money)}"
  grants = if season.granted() > 0 { ", plus {kroner(season.granted())} from grants" } else { "" }
  "{money}{grants} · {season.weeks()} of {season.budget.weeks} carpenter weeks"
}
