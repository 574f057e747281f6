// Opens a CSV that the client has returned, and asks before its statuses are taken.
import widgets/dialog
import widgets/toasts
import ../error_toast { show_error }
import ../parts/marks { StatusBadge }
import ../rules/book { Status }
import ../rules/client_csv { BadFile, Row, read_rows }
import ../rules/client_statuses { Change, LeftOut, preview, take_statuses }
import ../rules/finding { FindingId }
import ../store
import ../wording { finding_code, listed }
import ./form_dialog { FormDialog }
import ./form_state { form_state }

// Returns none if the file is refused, and says why.
pub fn read_client_file(file: File) -> List<Row>? {
  await rows_in(file) catch problem {
    show_error("{explain_file(problem)} Nothing was changed.")
    return none
  }
}

fn rows_in(file: File) -> List<Row> fails BadFile {
  text = await Files.read_text(file) else fail BadFile.not_text
  read_rows(text)
}

fn explain_file(problem: BadFile) -> Text {
  match problem {
    :not_text => "That file isn't CSV, or isn't in UTF-8. Save the sheet as “CSV UTF-8”."
    :empty => "That file is empty, so it isn't CSV."
    :not_csv(error) => "That file isn't CSV: on line {error.line}, {error.kind.message()}."
    :lacks(headings) => "That file's first row has no {headings.join(" or ")} heading."
    :repeats(heading) => "That file has more than one {heading} heading."
  }
}

fn explain_row(left: LeftOut) -> Text {
  match left.reason {
    :unknown_number if left.row.code.is_empty() => "It has no finding's number."
    :unknown_number => "No finding has that number."
    :unknown_status => "That status is none of {listed(Status.all.map(it => "{it.label}"))}."
    :disputed(id) =>
      "The rows for {finding_code(id)}, under any of its numbers, give different statuses."
    :would_close => "Only a retest can close a fault, and this one is already waiting for one."
    :would_reopen => "A retest has shown that this is fixed, and only another can reopen it."
  }
}

pub view StatusesForm(rows: List<Row>, on.close) {
  // This doesn't follow the book, so that the list can't change as she accepts it.
  var shown = preview(store.book, rows)
  live form = form_state(:findings(Set.of(@shown.changes.keys()), :overruled))
  live count = @shown.changes.size.with_noun("finding", "findings")

  fn save() -> Text? {
    (agreed, today) = (copy @shown, store.today())
    store.change(
      "read the client's CSV",
      book => take_statuses(edit book, rows, agreed, today),
    ) catch refusal {
      return refusal.message
    }

    toasts.show("Changed the status of {@count}.")
    on.close()
    none
  }

  if @shown.changes.is_empty() {
    <dialog.Dialog class="form-dialog" aria-label="Nothing would change" on.close={on.close()}>
      <form on.submit={on.close()}>
        <h2>"Nothing would change"</h2>
        <Listing changes={@shown.changes} left_out={@shown.left_out}/>
        <footer><button class="primary">"Close"</button></footer>
      </form>
    </dialog.Dialog>
  } else {
    <FormDialog
      form={@form}
      title="Change the status of {@count}?"
      accept="Accept the changes"
      on.save={@form.show_problem(save())}
      on.close={on.close()}
    >
      <Listing changes={@shown.changes} left_out={@shown.left_out}/>
    </FormDialog>
  }
}

view Listing(changes: Map<FindingId, Change>, left_out: [LeftOut]) {
  count = left_out.size.with_noun("row is", "rows are")

  <p class="muted">"{if left_out.is_empty() { "No row is" } else { count }} left out."</p>
  if changes.is_empty() and left_out.is_empty() { return }

  // This takes the focus, so that a long list can be scrolled by the keys.
  <div class="csv-listing" role="group" aria-label="What the file would do" tabindex="0">
    if not changes.is_empty() {
      <ul class="csv-changes">
        for id, change in changes { <ChangeItem id={id} change={change}/> }
      </ul>
    }
    if not left_out.is_empty() {
      <h3>"Left out"</h3>
      <ul class="csv-left-out">
        for left in left_out key left.row.line {
          cells = [left.row.code, left.row.words].filter(cell => not cell.is_empty())
          <li>
            <span class="code">"Row {left.row.line}"</span>" {cells.join(", ")} "
            <small class="under">{explain_row(left)}</small>
          </li>
        }
      </ul>
    }
  </div>
}

view ChangeItem(id: FindingId, change: Change) {
  <li>
    <span class="code">{finding_code(id)}</span>" {change.title} "
    <div>"From " <StatusBadge status={change.from}/> " to " <StatusBadge status={change.to}/></div>
    if change.row.status == :known(:fixed) {
      " " <small class="under">"The file says Fixed, but only a retest can close a fault."</small>
    }
    if change.to == :open {
      " " <small class="under">"Its waiting claim is dropped."</small>
    } else if not change.row.note.is_empty() {
      " " <small class="under">"Note: {change.row.note}"</small>
    }
  </li>
}
