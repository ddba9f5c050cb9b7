import text_search
import widgets/combobox { MultiSelect, Option }
import ../../share/bidi { isolated }
import ../../src/people { Person }

// A form for choosing several people by name or email. `on.add` is given their ids.
pub view PeoplePicker(label: Str, button: Str, people: [Person], on.add: List<Text>) {
  var chosen: List<Option> = []
  var search = ""
  live options = people
    .map(person => Option {
      value: person.id,
      label: "{isolated(person.name)} ({isolated(person.email)})",
    })
    .filter(option => text_search.contains(option.label, @search))

  <form
    class="picker"
    on.submit={
      await on.add(@chosen.map(option => copy option.value))
      @chosen = []
    }
  >
    <MultiSelect
      aria-label={label}
      placeholder={label}
      no_options="Nobody else fits. You can invite people on the People page."
      chosen={@chosen}
      options={@options}
      on.search={@search = value}
      on.change={@chosen = value}
    />
    <button class="primary" disabled={@chosen.is_empty()}>{button}</button>
  </form>
}
