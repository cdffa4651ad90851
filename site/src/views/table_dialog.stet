// A dialog round a table of pages, with a search above it and its footer below.
import fields
import icons { Icon }
import extra/data_table
import widgets/dialog

pub view TableDialog<T: fields.Fields + Owned + Copy>(
  title: Str,
  table: data_table.table<T>,
  children: view(),
  on.close,
  ...dialog,
) {
  <dialog.Dialog class="table-dialog" aria-label={title} on.close={on.close()} ...>
    <div class="heading">
      <h2>{title}</h2>
      <data_table.Search table={table} label="Find a page" autofocus/>
      <button class="ghost icon" aria-label="Close" on.click={on.close()}>
        <Icon name={icons.x}/>
      </button>
    </div>
    children()
    <data_table.Footer table={table}/>
  </dialog.Dialog>
}
