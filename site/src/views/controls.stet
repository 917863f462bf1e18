// Small parts that the forms share.
import text_search
import uploads
import widgets/combobox { Option }
import widgets/dialog

// A checkbox that says whether a list has an item.
pub view Tick<T: Equal + Owned + Copy>(label: Str, item: T, edit items: List<T>) {
  <label>
    <input
      type="checkbox"
      checked={@items.has(item)}
      on.change={if checked { @items.push(item) } else { @items.retain(it => it != item) }}
    />
    {label}
  </label>
}

// Chips for some of the options, which are found by typing.
pub view Picker(id: HtmlName, label: Str, options: [Option], edit values: List<Text>) {
  var typed = ""

  <div class="picker">
    <label for={id}>{label}</label>
    <combobox.MultiSelect
      id={id}
      placeholder="Type to search"
      chosen={@values.filter_map(chosen => options.first_where(it => it.value == chosen))}
      options={options.filter(it => text_search.contains(it.label, @typed))}
      on.search={@typed = value}
      on.change={@values = value.map(option => option.value)}
    />
  </div>
}

pub fn may_discard(has_changes: Bool) -> Bool {
  if not has_changes { return true }
  await dialog.confirm("Discard your changes?", accept: "Discard", decline: "Keep editing")
}

pub view FileDrop(accept: Str, prompt: Str, on.file: File) {
  fn choose(files: [File]) {
    if files.first() is some(file) { on.file(file) }
  }

  <uploads.DropZone class="empty" on.files={choose(value)}>
    <p>{prompt}</p>
    <uploads.FileButton accept={accept} multiple={false} on.files={choose(value)}>
      "Choose a file"
    </uploads.FileButton>
  </uploads.DropZone>
}
