import icons { Icon }
import ../forms/check_forms { AddChecksForm }
import ../frame { Frame }
import ../parts/check_table { CheckTable }

view Checklist() at "/checklist" in Frame {
  var is_adding = false

  <title>"Checklist · Findings Book"</title>
  <header>
    <hgroup>
      <h1>"Checklist"</h1><p>"A check passes only once it's been tested on every page."</p>
    </hgroup>
    <button class="primary" on.click={@is_adding = true}>
      <Icon name={icons.plus}/>"Add checks"
    </button>
  </header>
  if @is_adding { <AddChecksForm on.close={@is_adding = false}/> }
  <CheckTable/>
}
