// What the lists of areas, of lifts and runs, and of buses under Resort have in common.
import icons { Icon }

// A list has at most one form open.
pub type OpenForm = adding | editing(id: Text)

pub fn is_editing(open: OpenForm?, id: Str) -> Bool { open is some(:editing(it)) and it == id }

pub view ListHeader(title: Str, add_label: Str, can_add: Bool = true, edit open: OpenForm?) {
  <header>
    <h2>{title}</h2>
    <button disabled={not can_add} on.click={@open = :adding}>
      <Icon name={icons.plus}/>
      {add_label}
    </button>
  </header>
}

pub view EditButton(id: Str, name: Str, edit open: OpenForm?) {
  <button class="ghost icon" aria-label="Edit {name}" on.click={@open = :editing(id)}>
    <Icon name={icons.pencil}/>
  </button>
}
