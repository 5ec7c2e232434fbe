// Where the officer says whose account speaks for each farm.
import calls
import fields
import locale
import text_search
import extra/data_table
import widgets/combobox
import widgets/dialog
import ../../src/links { Account, FarmLink }
import ./layout { Shell }

data Row { link: FarmLink }

Row is fields.Fields

view LinksScreen() at "/farms" in Shell {
  live farms = await Server.links.list()
  live accounts = await Server.links.accounts()
  live waiting = @accounts.filter(it => not it.has_farm).map(it => it.name)
  live columns = [
    data_table.column("link.label", "Farm", cell_class: "wrap"),
    data_table.column("link.farmer", "Who answers for it"),
    data_table.actions_column("Change", width: 110),
  ]
  live table =
    data_table.table(@farms.map(link => Row { link }), row => "{row.link.farm_id}", @columns)
  var chosen_id: Int? = none

  <title>"Farms"</title>
  <hgroup>
    <h1>"Farms"</h1>
    <p>
      "Link each farm to its farmer's account, so that they can see the turns and answer when a change would hurt them. They can join by themselves, or you can "
      <a href="/people">"invite them"</a>
      "."
    </p>
  </hgroup>
  if not @waiting.is_empty() {
    <p class="alert">"Not linked to any farm yet: {locale.list(@waiting)}."</p>
  }
  <data_table.DataTable table={@table} label="Farms">
    view cell(row, field) {
      link = row.link
      match field {
        "link.label" => <strong>{link.label}</strong>
        "link.farmer" if link.user_id is none => <span class="badge warning">"No account"</span>
        "link.farmer" => "{link.farmer}"
        else => <button
          class="small"
          aria-label="Link {link.label}"
          on.click={@chosen_id = link.farm_id}
        >
          if link.user_id is none { "Link" } else { "Change" }
        </button>
      }
    }
  </data_table.DataTable>
  if @farms.first_where(it => it.farm_id == @chosen_id) is some(link) {
    <LinkDialog link={link} accounts={@accounts} on.close={@chosen_id = none}/>
  }
}

view LinkDialog(link: FarmLink, accounts: [Account], on.close) {
  live decision = calls.deciding_on(link)
  var search = ""
  live options = accounts
    .map(it => combobox.Option { value: it.id, label: "{it.name} ({it.email})" })
    .filter(option => text_search.contains(option.label, @search))

  action save(user_id: Text?) {
    skip if running

    await Server.links.set(@decision.seen, user_id)
    await on.close()
  }

  <dialog.Dialog aria-label="Link {link.label}" on.close={on.close()}>
    <form on.submit={save(form)}>
      <h2>"Who answers for {link.label}?"</h2>
      <p class="muted">
        "Anyone can join under any name, so check the email address with the farmer."
      </p>
      <combobox.SearchableSelect
        name="user_id"
        aria-label="Account"
        placeholder="Name or email"
        options={@options}
        required
        on.search={@search = value}
      />
      <footer>
        if link.user_id is not none {
          <button type="button" class="danger" on.click={save(none)}>"Unlink {link.farmer}"</button>
        }
        <button type="button" on.click={on.close()}>"Cancel"</button>
        <button class="primary">"Save"</button>
      </footer>
    </form>
  </dialog.Dialog>
}
