// Where a revised sheet stands, with its planner's button to mark it ready.
import calls
import editing { Draft }
import icons { Icon }
import widgets/relative_time { RelativeTime }
import widgets/toasts
import ../../src/editions { Period }
import ../../src/reviews
import ../../src/sheets { Sheet }
import ./early_start { agreement_text }

pub view ReviewPanel(sheet: Sheet, shown: Period, is_last_shown: Bool, on.show_revised) {
  <section
    class="card stack review"
    class.is-waiting={sheet.status is :waiting(_)}
    class.is-ready={sheet.status is :ready(_)}
    aria-label="Review"
  >
    // The key starts its decision afresh as the planner turns to the last tab. So a change only
    // stops their press if it came while they were there, even if that had no changes at the time.
    <Standing
      key={is_last_shown}
      sheet={sheet}
      is_revised_shown={shown is :revised}
      on.show_revised={on.show_revised()}
    />
    if sheet.status is :waiting(_) {
      if sheet.is_mine {
        <NoteForm sheet={sheet}/>
      } else if not sheet.note.is_blank() {
        <q>{sheet.note}</q>
      }
    }
  </section>
}

view Standing(sheet: Sheet, is_revised_shown: Bool, on.show_revised) {
  live decision = calls.deciding_on(sheet.version)
  live changes = sheet.version.change_ids.size.with_noun("pending change", "pending changes")

  match sheet.status {
    :unchanged => {
      <h2>"No pending changes"</h2>
      <p>"There's nothing on this sheet to review."</p>
    }
    :waiting(latest_change) => {
      <h2>
        <Icon name={icons.hourglass}/>
        if sheet.is_mine { "Waiting for you" } else { "Waiting for {sheet.planner.name}" }
      </h2>
      <p>
        "This sheet has {@changes}, the latest from "
        <RelativeTime at={latest_change} is_past={true}/> "."
      </p>
      if sheet.is_mine and is_revised_shown {
        <button class="primary" on.click={await Server.reviews.mark_ready(@decision.seen)}>
          <Icon name={icons.check}/>
          "Mark ready"
        </button>
      } else if sheet.is_mine {
        <button on.click={on.show_revised()}>
          <Icon name={icons.eye}/>
          "Show the revised sheet"
        </button>
      }
    }
    :ready(since) => {
      <h2><Icon name={icons.circle_check}/>"Marked ready"</h2>
      <p>
        "{sheet.planner.name} marked this sheet ready "
        <RelativeTime at={since} is_past={true}/>
        ". Any new change to it will clear the mark."
      </p>
      if sheet.agreement is some(agreement) {
        <p class="agreement">"{sheet.planner.name} {agreement_text(agreement)}."</p>
      }
      if sheet.is_mine {
        <button on.click={await Server.reviews.take_back(@decision.seen)}>
          "Take back my mark"
        </button>
      }
    }
  }
}

view NoteForm(sheet: Sheet) {
  var note = Draft.of(sheet.note)

  <form
    edits={edit @note}
    key={sheet.route.id}
    on.submit={
      await Server.reviews.set_note(sheet.route.id, form)
      toasts.show("Your note has been saved.", kind: :success)
    }
  >
    <label>"Not ready yet? Tell the others why" <textarea value={edit @note}></textarea></label>
    <button class="small">"Save note"</button>
  </form>
}
