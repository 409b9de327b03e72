// The prices and limits that every suggestion rests on.
import calls { Edit }
import editing { Draft }
import form_state
import icons { Icon }
import ./backup { BackupButtons }
import ../app { Frame }
import ../building
import ../forms/closed_week_form { ClosedWeekForm }
import ../forms/form_parts { Field }
import ../forms/handler_form { HandlerForm }
import ../forms/type_form { TypeForm }
import ../rules/plant { Currency, Tariff }
import ../tables/closed_week_table { ClosedWeekTable }
import ../tables/handler_table { HandlerTable }
import ../tables/type_table { TypeTable }

view Setup() at "/setup" in Frame {
  var is_adding_type = false
  var is_adding_handler = false

  <title>"Setup"</title>
  <header>
    <hgroup><h1>"Setup"</h1><p>"The prices and limits that every suggestion rests on."</p></hgroup>
  </header>
  <section><h2>"Electricity"</h2><TariffForm/></section>
  <section>
    <header>
      <h2>"Filter types"</h2>
      <button on.click={@is_adding_type = true}><Icon name={icons.plus}/>"Add a type"</button>
    </header>
    <TypeTable/>
  </section>
  <section>
    <header>
      <h2>"Air handlers"</h2>
      <button on.click={@is_adding_handler = true}><Icon name={icons.plus}/>"Add a handler"</button>
    </header>
    <HandlerTable/>
  </section>
  <section>
    <hgroup>
      <h2>"Closed weeks"</h2>
      <p>"Changes are planned around these, wherever the filters' limits allow."</p>
    </hgroup>
    <div class="stack closed-weeks"><ClosedWeekForm/><ClosedWeekTable/></div>
  </section>
  <section>
    <hgroup>
      <h2>"Your log"</h2>
      <p>"It's kept in this browser alone, so download a backup now and then."</p>
    </hgroup>
    <BackupButtons/>
  </section>
  if @is_adding_type { <TypeForm on.close={@is_adding_type = false}/> }
  if @is_adding_handler { <HandlerForm on.close={@is_adding_handler = false}/> }
}

view TariffForm() {
  var draft = Draft.of(building.logbook.tariff)

  fn save(edited: Edit<Tariff>) {
    tariff = form_state.typed(edited)
    building.change("Price saved", logbook => logbook.tariff = tariff)
  }

  <form
    class="tariff"
    edits={edit @draft}
    key="tariff"
    on.submit={
      save(form)
      form.reset()
    }
  >
    <div class="pair">
      <Field label="Price of a kWh">
        <input inputmode="decimal" value={edit @draft.kwh_price}/>
      </Field>
      <Field label="Currency" hint="Prices aren't converted.">
        <select value={edit @draft.currency}>
          for currency in Currency.all { <option value={currency.name}>{currency.code}</option> }
        </select>
      </Field>
    </div>
    <div><button>"Save the price"</button></div>
  </form>
}
