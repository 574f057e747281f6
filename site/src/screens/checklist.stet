import icons { Icon }
import ../forms/open_form { open_form }
import ../frame { Frame }
import ../parts/check_table { CheckTable }

view Checklist() at "/checklist" in Frame {
  <title>"Checklist · Findings Book"</title>
  <header>
    <hgroup>
      <h1>"Checklist"</h1><p>"A check passes only once it's been tested on every page."</p>
    </hgroup>
    <button class="primary" on.click={open_form(:new_checks)}>
      <Icon name={icons.plus}/>"Add checks"
    </button>
  </header>
  <CheckTable/>
}
