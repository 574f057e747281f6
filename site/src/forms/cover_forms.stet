import ../book_files { replace_book, replacement_warning, save_to_file }
import ../rules/book { Book, Cover }
import ../rules/name { read_name }
import ../store
import ./form_dialog { FormDialog }
import ./form_state { form_state }

const needs_title = "Give the audit a title."

fn tidied(cover: Cover) -> Cover? {
  Cover {
    title: try read_name(cover.title),
    client: cover.client.trim(),
    auditor: cover.auditor.trim(),
  }
}

pub view NewAuditForm(on.close) {
  live is_example = store.book.cover.is_example
  var cover = Cover {
    auditor: if store.book.cover.is_example { "" } else { store.book.cover.auditor },
  }

  var keeps_checklist = not store.book.cover.is_example
  live form = form_state(:book)

  fn save() -> Text? {
    var book = Book(tidied(@cover) else return needs_title)
    if @keeps_checklist {
      for _, check in store.audit.checks {
        _ = book.audit.save_check(none, check) catch refusal { return refusal.message }
      }
    }

    replace_book("start a new audit", book)
    on.close()
    none
  }

  <FormDialog
    form={@form}
    title="Start a new audit"
    accept="Start it"
    on.save={@form.show_problem(save())}
    on.close={on.close()}
  >
    <CoverFields cover={edit @cover}/>
    if not store.checklist.is_empty() {
      <label>
        <input type="checkbox" checked={edit @keeps_checklist}/>
        "Keep the checklist, without its results"
      </label>
    }
    <div class="alert" class.warning={not @is_example}>
      <div>
        "{replacement_warning()} "
        <button type="button" class="link" on.click={save_to_file()}>"Save it now"</button>
      </div>
    </div>
  </FormDialog>
}

pub view CoverForm(on.close) {
  var cover = store.book.cover
  live form = form_state(:cover)

  fn save() -> Text? {
    given = tidied(@cover) else return needs_title
    store.attempt("edit the audit's details", book => book.cover = given)
    on.close()
    none
  }

  <FormDialog
    form={@form}
    title="The audit's details"
    accept="Save"
    on.save={@form.show_problem(save())}
    on.close={on.close()}
  >
    <CoverFields cover={edit @cover}/>
  </FormDialog>
}

view CoverFields(edit cover: Cover) {
  <label>"Title" <input value={edit @cover.title}/></label>
  <div class="pair">
    <label>"Client (optional)" <input value={edit @cover.client}/></label>
    <label>"Auditor (optional)" <input value={edit @cover.auditor}/></label>
  </div>
}
