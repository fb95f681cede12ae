import sim
import tasks
import ./layout { Layout }
import ./policy { Policy }

const owls = Kind {
  name: "Owls",
  families: 2,
  free_evenings: [:fri],
  wish_percent: 50,
  sit_percent: 50,
  reserve: 4,
  plenty: 10,
}

fn audit(take audited: Panel) { audited.close_year() }

test "the audit notices one stray token, or one unpaid evening" {
  var owls_panel = Panel([owls], Layout([Policy { grant: 3, dues: 0, cap: none }]).panels[0])
  audit(owls_panel)
  if each(true, false) {
    owls_panel.balances[1][rows - 1][lanes - 1] += 1
  } else {
    owls_panel.recent.unpaid[lanes - 1] = 1
  }

  sim.allow_panics(1)
  expect tasks.isolated(() => audit(owls_panel)) fails tasks.StopReport { .. }
}
