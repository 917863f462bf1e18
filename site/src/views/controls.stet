// Small parts that the forms share.
import router
import text_search
import uploads
import widgets/combobox { Option }
import widgets/dialog

// A checkbox that says whether a list has an item, or with `lists_unticked`, whether it lacks it.
pub view Tick<T: Equal + Owned + Copy>(
  label: Str,
  item: T,
  edit items: List<T>,
  lists_unticked: Bool = false,
  ...input,
) {
  <label>
    <input
      type="checkbox"
      checked={@items.has(item) != lists_unticked}
      on.change={
        if checked != lists_unticked { @items.push(item) } else { @items.retain(it => it != item) }
      }
      ...
    />
    {label}
  </label>
}

// Chips for some of the options, which are found by typing.
pub view Picker(id: HtmlName, label: Str, options: [Option], edit values: List<Text>) {
  var typed = ""

  // If the list has nothing to pick, the browser would take Enter as sending the form.
  <div
    class="picker"
    on.keydown={if event.key == "Enter" and event.in_text_field { event.prevent_default() }}
  >
    <label for={id}>{label}</label>
    <combobox.MultiSelect
      id={id}
      placeholder="Type to search"
      chosen={@values.filter_map(chosen => options.first_where(it => it.value == chosen))}
      options={options.filter(it => text_search.contains(it.label, @typed))}
      on.search={@typed = value}
      on.change={@values = value.map(option => option.value)}
    />
  </div>
}

// A form's dialog, which asks before Escape or leaving the page throws away what was entered.
pub view EditorDialog(title: Str, has_changes: Bool, children: view(), on.close) {
  task ask_before_leaving {
    run while has_changes

    await router.ask_before_leaving(discard_question)
  }

  <dialog.AlertDialog
    class="editor"
    aria-label={title}
    on.close={if await may_discard(has_changes) { await on.close() }}
  >
    children()
  </dialog.AlertDialog>
}

const discard_question = "Discard your changes?"

fn may_discard(has_changes: Bool) -> Bool {
  if not has_changes { return true }
  await dialog.confirm(discard_question, accept: "Discard", decline: "Keep editing")
}

pub view FileDrop(accept: Str, prompt: Str, on.file: File) {
  fn choose(files: [File]) {
    if files.first() is some(file) { on.file(file) }
  }

  <uploads.DropZone class="empty" on.files={choose(value)}>
    <p>{prompt}</p>
    <uploads.FileButton accept={accept} multiple={false} on.files={choose(value)}>
      "Choose a file"
    </uploads.FileButton>
  </uploads.DropZone>
}
