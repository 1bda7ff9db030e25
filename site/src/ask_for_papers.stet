// The form in which an accountant adds papers to a client's list.
import icons { Icon }
import text_search
import widgets/combobox { MultiSelect, Option }
import ../../src/clients { File }
import ../../src/papers

// Bundles of the papers that a US return usually needs. Any other paper can be typed in.
table Bundle    | label: Str      | names: [Str] {
  employee      | "Employee"      | ["Photo ID", "Last year's return", "W-2", "1099-INT"]
  self_employed | "Self-employed" | ["1099-NEC", "Profit and loss statement", "Expense receipts", "Mileage log"]
  homeowner     | "Homeowner"     | ["1098 mortgage interest", "Property tax bill"]
  landlord      | "Landlord"      | ["Rent records", "Repair receipts", "Property tax bill"]
  investor      | "Investor"      | ["1099-B", "1099-DIV"]
  retired       | "Retired"       | ["Photo ID", "Last year's return", "SSA-1099", "1099-R"]
}

fn as_option(name: Str) -> Option { Option { value: name, label: name } }

fn usual_papers() -> List<Text> {
  var names = List<Text>()
  for bundle in Bundle.all {
    for name in bundle.names {
      if not names.has(name) { names.push(name) }
    }
  }

  names
}

pub view AskForPapers(file: File) {
  var chosen: List<Option> = []
  var typed = ""
  live offered = usual_papers().filter(name => is_new(name) and text_search.contains(name, @typed))

  fn is_new(name: Str) -> Bool {
    not file.papers.any(it => it.name == name) and not @chosen.any(it => it.value == name)
  }

  fn choose(bundle: Bundle) {
    for name in bundle.names {
      if is_new(name) { @chosen.push(as_option(name)) }
    }
  }

  // allow(unchecked-edit): this form only adds to the list, and replaces nothing.
  <form
    class="ask"
    data-never-store=""
    on.submit={
      await Server.papers.ask_for(file.client.id, form)
      @chosen = []
    }
  >
    <label for="new-papers">"Ask for papers"</label>
    <MultiSelect
      id="new-papers"
      name="names"
      placeholder={if @chosen.is_empty() { "Name a paper, or pick a bundle below" }}
      allows_custom={true}
      chosen={@chosen}
      options={@offered.map(name => as_option(name))}
      on.search={@typed = value}
      on.change={@chosen = value}
    />
    <div class="row bundles">
      for bundle in Bundle.all {
        <button type="button" class="small" on.click={choose(bundle)}>
          <Icon name={icons.plus}/>{bundle.label}
        </button>
      }
    </div>
    if file.client.standing is :complete and not @chosen.is_empty() {
      <p class="alert warning">
        "Their list is complete. Adding to it puts their time back in pencil."
      </p>
    }
    <footer><button class="primary">"Add to their list"</button></footer>
  </form>
}
