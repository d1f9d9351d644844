// What can be done to one stop on a sheet.
import calls
import icons { Icon }
import widgets/dialog
import widgets/menus { Menu, MenuItem }
import ../../src/changes
import ../../src/sheets { Line }
import ./change_forms { Intent }

pub view StopMenu(line: Line, on.choose: Intent) {
  live decision = calls.deciding_on(line.version)

  if line.offers.is_empty() { return }
  <Menu class="ghost icon small" aria-label="Change {line.stop.name}">
    view label() { <Icon name={icons.ellipsis}/> }
    for offer in line.offers key offer {
      match offer {
        :move => <MenuItem on.click={on.choose(:move)}>"Move to another route…"</MenuItem>
        :take_over => <MenuItem on.click={on.choose(:move)}>"Move to one of my routes…"</MenuItem>
        :adjust => <MenuItem on.click={on.choose(:adjust)}>"Adjust time, name or riders…"</MenuItem>
        :close => <MenuItem on.click={on.choose(:close)}>"Close this stop…"</MenuItem>
        :amend => <MenuItem on.click={on.choose(:amend)}>"Amend this change…"</MenuItem>
        :withdraw => {
          <MenuItem
            on.click={
              if await confirm_withdrawal(line.stop.name) {
                await Server.changes.withdraw(@decision.seen)
              }
            }
          >
            "Withdraw this change…"
          </MenuItem>
        }
      }
    }
  </Menu>
}

fn confirm_withdrawal(stop_name: Str) -> Bool {
  await dialog.confirm(
    "Withdraw the change to {stop_name}?",
    detail: "Each sheet that carries it will have to be marked ready again.",
    accept: "Withdraw",
    is_destructive: true,
  )
}
