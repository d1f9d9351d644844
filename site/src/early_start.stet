// Where a planner agrees that their sheet's changes may start ahead of a coming release.
import calls
import icons { Icon }
import locale
import time { Date }
import widgets/dialog { Dialog }
import ../../src/agreements { Agreement, Choice, Choices }
import ../../src/editions { Edition }
import ../../src/reviews
import ../../src/sheets { Sheet }
import ./badges { Load }
import ./dates { long_day, short_day }
import ./stop_list { StopList }

pub view EarlyStartPanel(sheet: Sheet, choices: Choices) {
  live agreeing = calls.deciding_on(choices.version)
  live dropping = calls.deciding_on(sheet.version)
  var is_open = false

  // The dialog goes with the last date on offer, and mustn't come back if one does.
  task forget_dialog {
    run while @is_open and choices.offered.is_empty()

    @is_open = false
  }

  fn agree(before: Date) {
    await Server.reviews.agree(@agreeing.seen, before)
    @is_open = false
  }

  if choices.offered.is_empty() and choices.clashes.is_empty() { return }
  <section class="card stack early-start" aria-label="Starting early">
    <h2>"Starting early"</h2>
    for clash in choices.clashes key clash.starts {
      <p class="clash">
        "The release on {long_day(clash.starts)} also changes {locale.list(clash.stops)}, so this sheet can't start before it."
      </p>
    }
    if not choices.offered.is_empty() {
      if sheet.agreement is none {
        <p>
          "These changes will wait for this route's coming releases, unless you agree otherwise."
        </p>
      }
      <button on.click={@is_open = true}>
        <Icon name={icons.fast_forward}/>
        if sheet.agreement is none { "Agree to start early…" } else { "Change my agreement…" }
      </button>
    }
    if sheet.agreement is not none {
      <button on.click={await Server.reviews.drop_agreement(@dropping.seen)}>
        "Drop my agreement"
      </button>
    }
  </section>
  if @is_open {
    <AgreeDialog
      sheet={sheet}
      offered={choices.offered}
      on.agree={await agree(value)}
      on.close={@is_open = false}
    />
  }
}

view AgreeDialog(sheet: Sheet, offered: List<Choice>, on.agree: Date, on.close) {
  var picked = sheet.agreement?.before
  live chosen = offered.first_where(it => it.before == @picked)?.before else offered.first()?.before

  before = @chosen else return

  <Dialog class="agreeing" aria-label="Agree to start early" on.close={on.close()}>
    <form on.submit={await on.agree(before)}>
      <hgroup>
        <h2>"Start Route {sheet.route.number}'s changes early"</h2>
        <p>"The bus could then run each of these sheets. Your pending changes are marked."</p>
      </hgroup>
      <fieldset>
        <legend>"Agree to start before"</legend>
        for choice in offered {
          <label>
            <input
              type="radio"
              name="date"
              checked={choice.before == before}
              on.change={@picked = choice.before}
            />
            {long_day(choice.before)}
          </label>
        }
      </fieldset>
      for choice in offered if choice.before >= before {
        <PossibleSheet
          title="Before {short_day(choice.before)}"
          edition={choice.sheet}
          seats={sheet.seats}
        />
      }
      <PossibleSheet
        title="From {short_day(offered[offered.size - 1].before)}"
        edition={sheet.editions[sheet.editions.size - 1]}
        seats={sheet.seats}
      />
      <footer>
        <button type="button" on.click={on.close()}>"Cancel"</button>
        <button class="primary">
          if sheet.status is :ready(_) { "Agree" } else { "Agree and mark ready" }
        </button>
      </footer>
    </form>
  </Dialog>
}

view PossibleSheet(title: Text, edition: Edition, seats: Int) {
  <section class="possible-sheet" aria-label={title}>
    <header><h3>{title}</h3><Load riders={edition.riders} seats={seats}/></header>
    <StopList lines={edition.lines}>
      view note(_line) {}
      view actions(_line) {}
    </StopList>
  </section>
}

// It follows a planner's name.
pub fn agreement_text(agreement: Agreement) -> Text {
  day = short_day(agreement.before)
  if agreement.is_partial {
    "agrees to start before only some of the releases on {day}"
  } else {
    "agrees to start before {day}"
  }
}
