import widgets/toasts
import ../dropped_exceptions { ask_and_save }
import ../rules/audit { Audit, Page, PageId }
import ../rules/by_name { find_or_add_components }
import ../rules/name { read_name }
import ../rules/nesting { ComponentId }
import ../rules/topic { Topic }
import ../store
import ../wording { component_names }
import ./form_dialog { FormDialog }
import ./form_state { form_state }
import ./name_picker { NamePicker }

// A new page starts with what all the others have, such as a header and a footer.
fn usual_parts(audit: Audit) -> List<ComponentId> {
  if audit.pages.size < 2 { return [] }
  audit.pages.value_at(0).parts.filter(part => audit.pages.all((_, page) => page.parts.has(part)))
}

// Edits the page with this id, or adds one.
pub view PageForm(id: PageId? = none, saved: Page? = none, on.close) {
  var name: Text = saved?.name else ""
  var address = saved?.address else ""
  var parts = component_names(store.audit, saved?.parts else usual_parts(store.audit))
  live about: Topic = if id is some(edited) { :page(edited) } else { :addition }
  live form = form_state(@about)

  fn save() -> Text? {
    given = read_name(@name) else return "Give the page a name."
    is_saved = await ask_and_save(@about, "save a page", book => {
      held = find_or_add_components(edit book.audit, @parts)
      _ = book.audit.save_page(id, Page { name: given, address: @address.trim(), parts: held })
    }) catch refusal {
      return refusal.message
    }

    if not is_saved { return none }
    if id is none { toasts.show("Added {given}.") }
    on.close()
    none
  }

  <FormDialog
    form={@form}
    title={if id is none { "Add a page" } else { "Edit the page" }}
    accept="Save"
    on.save={@form.show_problem(await save())}
    on.close={on.close()}
  >
    <div class="pair">
      <label>"Name" <input value={edit @name}/></label>
      <label>"Address (optional)" <input inputmode="url" value={edit @address}/></label>
    </div>
    <NamePicker
      id="page-parts"
      label="Components on it"
      hint="Pick the outermost ones, or type a new name and then a comma. What they hold comes with them."
      chosen={edit @parts}
      offered={component_names(store.audit, store.components)}
    />
  </FormDialog>
}
