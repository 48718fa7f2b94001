// The header's buttons for going to a valley.
import icons { Icon }
import ./bests
import ./double_press { ScreenChanger }
import ./rules/charts { Chart }
import ./travel

pub view Signpost() {
  <nav aria-label="Valleys">
    for chart in Chart.all {
      is_won = bests.is_won(:charted(chart))
      <ScreenChanger
        class="ghost"
        class.won={is_won}
        aria-label="{Int(chart) + 1}, {chart.title}{if is_won { ", won" } else { "" }}"
        aria-current={travel.here == :charted(chart)}
        data-tip={chart.title}
        on.click={travel.go_to(:charted(chart))}
      >
        "{Int(chart) + 1}"
      </ScreenChanger>
    }
    <ScreenChanger
      class="ghost"
      aria-current={travel.here is :uncharted(_)}
      on.click={travel.explore()}
    >
      <Icon name={icons.compass}/>"New river"
    </ScreenChanger>
  </nav>
}
