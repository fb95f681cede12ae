import sim
import tasks
import ./layout { Layout }
import ./policy { Policy }
import ./samples { wrens }

fn audit(take audited: Panel) { audited.close_year() }

test "the audit notices one stray token, or one unpaid evening" {
  var wrens_panel = Panel([wrens], Layout([Policy { grant: 3, dues: 0, cap: none }]).panels[0])
  audit(wrens_panel)
  if each(true, false) {
    wrens_panel.balances[1][rows - 1][lanes - 1] += 1
  } else {
    wrens_panel.recent.unpaid[lanes - 1] = 1
  }

  sim.allow_panics(1)
  expect tasks.isolated(() => audit(wrens_panel)) fails tasks.StopReport { .. }
}
