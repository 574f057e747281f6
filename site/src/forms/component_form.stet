import widgets/toasts
import ../dropped_exceptions { ask_and_save }
import ../rules/audit { Audit }
import ../rules/by_name { find_or_add_components, find_page, place_on_pages }
import ../rules/name { read_name }
import ../rules/nesting { Component, ComponentId }
import ../rules/topic { Topic }
import ../store
import ../wording { component_names, page_names }
import ./form_dialog { FormDialog }
import ./form_state { StaysOnceNeeded, form_state }
import ./name_picker { NamePicker }

fn direct_pages(audit: Audit, id: ComponentId?) -> List<Text> {
  component = id else return []
  page_names(audit, audit.pages_holding(component))
}

// Edits the component with this id, or adds one.
pub view ComponentForm(id: ComponentId? = none, saved: Component? = none, on.close) {
  var name: Text = saved?.name else ""
  var parts = component_names(store.audit, saved?.parts else [])
  var pages = direct_pages(store.audit, id)
  live about: Topic = if id is some(edited) { :component(edited) } else { :addition }
  live form = form_state(@about)
  live all_pages = page_names(store.audit, store.audit.pages.keys())
  live holdable =
    store.components.filter(part => id is not some(holder) or store.audit.can_hold(holder, part))

  fn save() -> Text? {
    given = read_name(@name) else return "Give the component a name."
    if @pages.first_where(page => find_page(store.audit, page) is none) is some(unknown) {
      return "There's no page called “{unknown}”."
    }

    is_saved = await ask_and_save(@about, "save a component", book => {
      held = find_or_add_components(edit book.audit, @parts)
      component = book.audit.save_component(id, Component { name: given, parts: held })
      place_on_pages(edit book.audit, component, @pages)
    }) catch refusal {
      return refusal.message
    }

    if not is_saved { return none }
    if id is none { toasts.show("Added {given}.") }
    on.close()
    none
  }

  <FormDialog
    form={@form}
    title={if id is none { "Add a component" } else { "Edit the component" }}
    accept="Save"
    on.save={@form.show_problem(await save())}
    on.close={on.close()}
  >
    <label>"Name" <input value={edit @name}/></label>
    <NamePicker
      id="component-parts"
      label="Components inside it"
      hint="Pick some, or type a new name and then a comma."
      chosen={edit @parts}
      offered={component_names(store.audit, @holdable)}
    />
    <StaysOnceNeeded is_needed={not @all_pages.is_empty()}>
      <NamePicker
        id="component-pages"
        label="Directly on these pages"
        hint="Leave out the pages that have it only inside another component."
        chosen={edit @pages}
        offered={@all_pages}
        if_unknown="no such page"
      />
      <p>
        <button type="button" class="link" on.click={@pages = @all_pages}>
          "Put it on every page"
        </button>
      </p>
    </StaysOnceNeeded>
  </FormDialog>
}
