import widgets/toasts
import ../rules/audit { Audit, by_number }
import ../rules/finding { FindingId, Place }
import ../rules/merge_preview { NewFailures, newly_failing }
import ../rules/refusal { Refusal }
import ../store
import ../wording {
  check_name, finding_and_place, finding_code, finding_places, listed, page_names, place_name,
  shown_reach_phrase,
}
import ./form_dialog { FormDialog }
import ./form_state { form_state }
import ./place_fields { PlaceFields, Whereabouts, needs_place }
import ./set_picker { Picks, SetPicker }

fn list_failures(audit: Audit, failures: [NewFailures]) -> Text {
  if failures.is_empty() { return "No page newly fails." }
  lines = failures.map(
    it => "\n• {check_name(audit, it.check)}: {page_names(audit, it.pages).join(", ")}"
  )
  "These pages will newly fail:{lines.join("")}"
}

// Returns whether she said yes, which covers the failures that she was shown and no others.
fn ask_and_merge(ids: Set<FindingId>, place: Place) -> Bool fails Refusal {
  told = newly_failing(store.book, ids, place)
  codes = by_number(ids).map(finding_code)
  question = "Merge {listed(codes)} into {place_name(store.audit, place)}?"
  detail = "They become one fault, {codes[0]}. {list_failures(store.audit, told)}"
  if not await store.confirm(:findings(ids, :kept), question, detail, "Merge them") { return false }

  kept = store.change("merge findings", book => {
    if newly_failing(book, ids, place) != told { fail Refusal.out_of_date }
    book.merge(ids, place)
  })

  toasts.show(
    "Merged into {finding_code(kept)}, which reaches {shown_reach_phrase(store.audit, kept)}."
  )
  true
}

fn explain(audit: Audit, refusal: Refusal, ids: Set<FindingId>, place: Place) -> Text {
  match refusal {
    :leaves_out => {
      pages = page_names(audit, audit.left_out(ids, place))
      "{refusal.message} Choose one that's also on {listed(pages)}."
    }
    :merges_to_duplicate =>
      "{refusal.message} See {finding_places(audit, audit.duplicates_if_merged(ids, place))}."
    else => refusal.message
  }
}

pub view MergeForm(on.close) {
  var picks = Picks<FindingId> {}
  var whereabouts = Whereabouts {}
  live form = form_state(:findings(@picks.chosen, :kept))

  fn save() -> Text? {
    if @picks.problem() is some(unpicked) { return unpicked }
    ids = copy @picks.chosen
    if ids.size < 2 { return Refusal.too_few.message }
    place = @whereabouts.place() else return needs_place
    @form.show_problem(none)  // An earlier refusal shouldn't show behind the question.
    is_merged = await ask_and_merge(ids, place) catch refusal {
      return explain(store.audit, refusal, ids, place)
    }

    if is_merged { on.close() }
    none
  }

  audit = @form.audit_to_pick_from

  <FormDialog
    form={@form}
    title="Merge findings"
    accept="Merge"
    on.save={@form.show_problem(await save())}
    on.close={on.close()}
  >
    <SetPicker
      id="merged-findings"
      label="Findings that are one fault"
      hint="Pick two or more. A fault that's been fixed can't be merged."
      picks={edit @picks}
      offered={audit.open_findings().map(id => (id, finding_and_place(audit, id)))}
    />
    <PlaceFields audit={audit} chosen={edit @whereabouts}/>
    <p class="muted">
      "The fault keeps the lowest number and its title, and fails all their checks. You'll see what newly fails before anything changes."
    </p>
  </FormDialog>
}
