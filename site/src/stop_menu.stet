// What can be done to one stop on a sheet.
import calls
import icons { Icon }
import widgets/dialog
import widgets/menus { Menu, MenuItem }
import ../../src/changes
import ../../src/sheets { WorkingLine }
import ./change_forms { Intent }

pub view StopMenu(working: WorkingLine, on.choose: Intent) {
  live name = working.line.stop.name
  live decision = calls.deciding_on(working.version)

  if working.offers.is_empty() { return }
  <Menu class="ghost icon small" aria-label="Change {@name}">
    view label() { <Icon name={icons.ellipsis}/> }
    for offer in working.offers key offer {
      match offer {
        :move => <MenuItem on.click={on.choose(:move)}>"Move to another route…"</MenuItem>
        :take_over => <MenuItem on.click={on.choose(:move)}>"Move to one of my routes…"</MenuItem>
        :adjust => <MenuItem on.click={on.choose(:adjust)}>"Adjust time, name or riders…"</MenuItem>
        :close => <MenuItem on.click={on.choose(:close)}>"Close this stop…"</MenuItem>
        :amend => <MenuItem on.click={on.choose(:amend)}>"Amend this change…"</MenuItem>
        :withdraw => {
          <MenuItem
            on.click={
              if await confirm_withdrawal(@name) { await Server.changes.withdraw(@decision.seen) }
            }
          >
            "Withdraw this change…"
          </MenuItem>
        }
      }
    }
  </Menu>
}

fn confirm_withdrawal(stop_name: Str) -> Bool {
  await dialog.confirm(
    "Withdraw the change to {stop_name}?",
    detail: "Each sheet that carries it will have to be marked ready again.",
    accept: "Withdraw",
    is_destructive: true,
  )
}
