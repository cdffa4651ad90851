// The field that says which views are purchases, by their pages or by patterns.
import text_search
import widgets/combobox { MultiSelect, Option }
import ../rules/choice { Entry }
import ../rules/patterns { read_pattern }
import ../state/dataset
import ../state/purchase_pages
import ../state/searches
import ./figures { Address, counted }
import ./page_list { PageList }

// The field has room for this many pages, and the rest are in the list of them all.
const most_page_chips = 4

pub view PurchaseField() {
  var search = ""
  live entries = purchase_pages.entries
  live unshown = max(0, @entries.pages.size - most_page_chips)
  live chips = @entries.patterns.map(pattern => option_for(:pattern(pattern)))
    + @entries.pages[..@entries.pages.size - @unshown].map(page => option_for(:page(page)))
  live patterns = searches.purchase_patterns(@search)
  live offered = @patterns.map(found => option_for(:pattern(found.pattern)))
    + searches.unchosen_pages(@search).map(page => option_for(:page(page.name)))

  fn change(options: [Option]) {
    removed = @chips.filter(chip => not options.has(chip))
    added = options.filter(option => not @chips.has(option))
    for option in removed { purchase_pages.remove(entry_for(option)) }
    for option in added { purchase_pages.add(entry_for(option)) }
  }

  <div class="purchase-pages" class.several={@chips.size > 1}>
    <label for="purchase-pages">"A purchase is a view of"</label>
    <MultiSelect
      id="purchase-pages"
      placeholder="Page or /pattern/*"
      autocapitalize="none"
      chosen={@chips}
      options={@offered.sorted_by(option => option.label != @search.trim())}
      no_options={why_nothing_is_offered(@search.trim())}
      on.search={@search = value}
      on.change={change(value)}
    >
      view chip(option) { <Address text={option.label}/> }
      view row(option) {
        <Address text={option.label}/>
        if @patterns.first_where(found => option_for(:pattern(found.pattern)) == option)
            is some(found) {
          <small>{counted(found.pages, "page")}</small>
        }
      }
    </MultiSelect>
    <Total unshown={@unshown}/>
  </div>
}

// How many pages are purchases, which opens the list of them all.
view Total(unshown: Int) {
  var is_open = false
  live total = purchase_pages.in_force.size

  if @total > 1 or not purchase_pages.entries.patterns.is_empty() {
    <span class="total">
      if unshown > 0 { "and {unshown.with_commas()} more · " }
      <button class="link" on.click={@is_open = true}>"{counted(@total, "page")} in all"</button>
    </span>
  }
  if @is_open {
    <PageList
      title="Purchase pages"
      pages={dataset.real_pages.filter(page => purchase_pages.in_force.has(page.name))}
      removable={Set.of(purchase_pages.entries.pages)}
      on.remove={purchase_pages.remove(:page(value))}
      on.close={@is_open = false}
    />
  }
}

// An option's value says which kind of entry it is, since a page and a pattern can read the same.
fn option_for(entry: Entry) -> Option {
  match entry {
    :page(name) => Option { value: "page {name}", label: name }
    :pattern(pattern) => Option { value: "pattern {pattern.text}", label: pattern.text }
  }
}

fn entry_for(option: Option) -> Entry {
  if option.value.starts_with("page ") {
    :page(option.label)
  } else {
    :pattern(read_pattern(option.label))
  }
}

fn why_nothing_is_offered(text: Str) -> Text {
  if not text.has('*') {
    is_chosen = purchase_pages.in_force.any(page => text_search.contains(page, text))
    return if is_chosen { "That already counts as a purchase." } else { "No page has that name." }
  }

  pattern = read_pattern(text) catch refusal { return refusal.reason }
  if purchase_pages.entries.patterns.has(pattern) {
    "That already counts as a purchase."
  } else {
    "No page matches that pattern."
  }
}
