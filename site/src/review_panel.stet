// Where a revised sheet stands, with its planner's button to mark it ready.
import calls
import editing { Draft }
import icons { Icon }
import widgets/relative_time { RelativeTime }
import widgets/toasts
import ../../src/reviews
import ../../src/sheets { Sheet }
import ./early_start { agreement_text }

pub view ReviewPanel(sheet: Sheet) {
  live decision = calls.deciding_on(sheet.version)
  live changes = sheet.version.change_ids.size.with_noun("pending change", "pending changes")

  <section
    class="card stack review"
    class.is-waiting={sheet.status is :waiting(_)}
    class.is-ready={sheet.status is :ready(_)}
    aria-label="Review"
  >
    match sheet.status {
      :unchanged => {
        <h2>"No pending changes"</h2>
        <p>"There's nothing on this sheet to review."</p>
      }
      :waiting(latest_change) => {
        <h2>
          <Icon name={icons.hourglass}/>
          if sheet.is_mine { "Waiting for you" } else { "Waiting for {sheet.planner.name}" }
        </h2>
        <p>
          "This sheet has {@changes}, the latest from "
          <RelativeTime at={latest_change} is_past={true}/> "."
        </p>
        if sheet.is_mine {
          <button class="primary" on.click={await Server.reviews.mark_ready(@decision.seen)}>
            <Icon name={icons.check}/>
            "Mark ready"
          </button>
          <NoteForm sheet={sheet}/>
        } else if not sheet.note.is_blank() {
          <q>{sheet.note}</q>
        }
      }
      :ready(since) => {
        <h2><Icon name={icons.circle_check}/>"Marked ready"</h2>
        <p>
          "{sheet.planner.name} marked this sheet ready "
          <RelativeTime at={since} is_past={true}/>
          ". Any new change to it will clear the mark."
        </p>
        if sheet.agreement is some(agreement) {
          <p class="agreement">"{sheet.planner.name} {agreement_text(agreement)}."</p>
        }
        if sheet.is_mine {
          <button on.click={await Server.reviews.take_back(@decision.seen)}>
            "Take back my mark"
          </button>
        }
      }
    }
  </section>
}

view NoteForm(sheet: Sheet) {
  var note = Draft.of(sheet.note)

  <form
    edits={edit @note}
    key={sheet.route.id}
    on.submit={
      await Server.reviews.set_note(sheet.route.id, form)
      toasts.show("Your note has been saved.", kind: :success)
    }
  >
    <label>"Not ready yet? Tell the others why" <textarea value={edit @note}></textarea></label>
    <button class="small">"Save note"</button>
  </form>
}
