import icons { Icon }
import extra/sortable { Sortable }
import ../rules/audit { Journey, JourneyId, PageId, Step }
import ../rules/name { read_name }
import ../store
import ./form_dialog { FormDialog }
import ./form_state { form_state, name_of_listed_page }

// A journey may visit a page twice, so each row has a number of its own to be known by.
data StepRow { number: Int, step: Step }

fn rows_for(steps: [Step]) -> List<StepRow> {
  List.filled_by(steps.size, number => StepRow { number, step: steps[number] })
}

// Edits the journey with this id, or adds one.
pub view JourneyForm(id: JourneyId? = none, saved: Journey? = none, on.close) {
  var name: Text = saved?.name else ""
  var rows = rows_for(saved?.steps else [])
  var next_page: PageId? = none
  live form = form_state(if id is some(edited) { :journey(edited) } else { :addition })

  fn add_step() {
    page = @next_page.take() else return
    number = (@rows.map(row => row.number).max() else 0) + 1
    @rows.push(StepRow { number, step: Step { page } })
  }

  fn describe(number: Int, action: Str) {
    if edit @rows.first_where(row => row.number == number) is some(row) { row.step.action = action }
  }

  fn save() -> Text? {
    // A page that's been chosen but not added was surely meant to be the last step.
    add_step()
    given = read_name(@name) else return "Give the journey a name."
    journey = Journey { name: given, steps: @rows.map(row => row.step) }
    _ = store.change("save a journey", book => book.audit.save_journey(id, journey)) catch refusal {
      return refusal.message
    }

    on.close()
    none
  }

  <FormDialog
    form={@form}
    title={if id is none { "Add a journey" } else { "Edit the journey" }}
    accept="Save"
    on.save={@form.show_problem(save())}
    on.close={on.close()}
  >
    <label>"Name" <input value={edit @name}/></label>
    <Sortable
      items={@rows}
      id={row => row.number}
      name={row => name_of_listed_page(row.step.page)}
      label="Steps"
      by_handle_only
      on.move={value.apply(edit @rows, row => row.number)}
    >
      view row(it) {
        position = (@rows.find_where(row => row.number == it.number) else 0) + 1
        <div class="step-row">
          <span>"{position}. {name_of_listed_page(it.step.page)}"</span>
          <input
            aria-label="What's done at step {position}"
            placeholder="What's done here"
            value={it.step.action}
            on.input={describe(it.number, value)}
          />
          <button
            type="button"
            class="ghost icon"
            aria-label="Remove step {position}"
            on.click={@rows.retain(row => row.number != it.number)}
          >
            <Icon name={icons.x}/>
          </button>
        </div>
      }
    </Sortable>
    <div class="next-step">
      <label>
        "Page for the next step"
        <select value={edit @next_page}>
          <option value="">"Choose a page"</option>
          for page_id, page in store.audit.pages key page_id {
            <option value="{page_id}">{page.name}</option>
          }
        </select>
      </label>
      <button type="button" on.click={add_step()}>"Add the step"</button>
    </div>
  </FormDialog>
}
